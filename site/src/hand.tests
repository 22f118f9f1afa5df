// Most of these are played at the first campsite, which starts with A2,2 B6,2 C10,8 D2,8.
import test_tabs { BrowserTab, css, open_tab }
import ./player { carry, click_hole, drag, is_peg_in, point_at, press_keys, resting_place, text }

with test_tabs

test "a drag shows the new balance before the peg is put down" {
  tab = open_tab("/")
  carry(tab, "6,2", "8,2")
  expect resting_place(tab, ".marked-knot") == "(405.0 210.0)"
  expect is_peg_in(tab, "B", "6,2")
  tab.pointer_up()
  expect is_peg_in(tab, "B", "8,2") and resting_place(tab, "#peg-1") == "(480.0 120.0)"
}

test "clicks pick a peg up, change to another, put it back or place it" {
  tab = open_tab("/")
  click_hole(tab, "2,2")
  click_hole(tab, "6,2")
  expect text(tab, ".peg[aria-pressed=true]") == "B"
  click_hole(tab, "6,2")
  click_hole(tab, "7,3")
  expect is_peg_in(tab, "B", "6,2")
  click_hole(tab, "6,2")
  click_hole(tab, "7,3")
  expect is_peg_in(tab, "A", "2,2") and is_peg_in(tab, "B", "7,3")
}

test "a move that overstrains a rope is refused, with that rope marked" {
  // The middle knot would be at column 5.25, row 5.25, and C's rope would span half of the 6.86
  // paces to it.
  tab = open_tab("/")
  drag(tab, "10,8", "11,9")
  expect text(tab, "#status")
    == "Refused. The rope from peg C to a plain knot would stretch to 3.5 paces, and its limit is 3.3."
  expect resting_place(tab, "#peg-2") == "(600.0 480.0)"
  expect tab.attribute(css(".overstrained .cord"), "d") == "M600.0 480.0 L450.0 390.0"
  click_hole(tab, "2,2")
  expect tab.count(css(".overstrained")) == 0
}

test "only the holes that a peg may go to are lit" {
  tab = open_tab("/")
  click_hole(tab, "10,8")

  // Four of the 99 holes have pegs, and 11,9 is too far.
  expect tab.count(css(".open-hole")) == 94
  expect tab.count(css(".open-hole[transform='translate(660.0 480.0)']")) == 1
  expect tab.count(css(".open-hole[transform='translate(660.0 540.0)']")) == 0
}

test "a peg that's dropped on another is refused" {
  tab = open_tab("/")
  drag(tab, "2,2", "6,2")
  expect text(tab, "#status") == "Refused. Peg B is already in that hole."
  expect is_peg_in(tab, "A", "2,2")
}

test "a drag is called off by Escape, or by ending off the field or where it began" {
  tab = open_tab("/")
  carry(tab, "6,2", "8,2")
  match each("escape", "off", "back") {
    "escape" => tab.press("escape")
    "off" => point_at(tab, "12,2")
    else => point_at(tab, "6,2")
  }

  tab.pointer_up()
  expect is_peg_in(tab, "B", "6,2") and text(tab, ".peg[aria-pressed=true]") == ""
}

test "a second finger is ignored, and an interrupted touch moves nothing" {
  tab = open_tab("/")
  tab.finger_down(css("#board"), 360.0, 120.0)
  tab.finger_move(css("#board"), 480.0, 120.0)
  tab.finger_down(css("#board"), 120.0, 120.0, finger: 2)
  tab.finger_move(css("#board"), 180.0, 180.0, finger: 2)
  tab.finger_up(finger: 2)
  expect text(tab, "#status") == "Peg B is over column 8, row 2. Put it in any lit hole."
  tab.cancel_touch()
  expect is_peg_in(tab, "A", "2,2") and resting_place(tab, "#peg-1") == "(360.0 120.0)"
}

test "the keyboard can solve a puzzle, and then the pegs stay put" {
  tab = open_tab("/")
  tab.focus(css("#peg-1"))
  press_keys(tab, "enter up up down right right right right right left enter")
  expect text(tab, "#status") == "Supper is served! That took 1 move, right on par."
  press_keys(tab, "left enter")
  drag(tab, "10,2", "9,2")
  expect is_peg_in(tab, "B", "10,2")
}

test "Space lifts and places a peg, and the arrow keys stop at the field's edge" {
  tab = open_tab("/?site=2")
  tab.focus(css("#peg-0"))
  press_keys(tab, "space up up right right")
  expect text(tab, "#status") == "Peg A is over column 6, row 1. Put it in any lit hole."
  tab.press("space")
  expect text(tab, "#moves") == "1"
  expect text(tab, ".pole-gauge dd") == "0.7 paces off | 2.5 paces off"
  tab.focus(css("#peg-1"))
  press_keys(tab, "right right right right down down down down down space")
  expect is_peg_in(tab, "B", "11,9") and tab.count(css(".award .earned")) == 3
  expect text(tab, "#status") == "Supper is served! That took 2 moves, right on par."
}

test "Tab puts a held peg back at no cost, and the focus moves on" {
  set_time_limit(120s)
  tab = open_tab("/?site=3")
  if each(true, false) { tab.focus(css("#peg-1")) } else { click_hole(tab, "11,3") }
  tab.press("left")
  expect text(tab, ".peg[aria-pressed=true]") == "B" and tab.count(css(".open-hole")) > 0
  (key, neighbor) = each(("tab", "#peg-2"), ("shift+tab", "#peg-0"))
  tab.press(key)
  expect tab.is_focused(css(neighbor)) and text(tab, ".peg[aria-pressed=true]") == ""
  expect is_peg_in(tab, "B", "11,3") and resting_place(tab, "#peg-1") == "(660.0 180.0)"
  expect tab.count(css(".open-hole")) == 0 and text(tab, "#moves") == "0"
}

test "a peg that's taken up after a refusal goes back at Tab, and nothing stays marked" {
  set_time_limit(120s)
  tab = open_tab("/?site=3")
  drag(tab, "5,2", "2,1")
  press_keys(tab, "shift+tab tab left")
  expect text(tab, "#status").starts_with("Peg A is over column 4, row 2.")
  tab.press("tab")
  expect is_peg_in(tab, "A", "5,2") and resting_place(tab, "#peg-0") == "(300.0 120.0)"
  expect tab.count(css(".open-hole, #refused-hole")) == 0 and text(tab, "#moves") == "0"
}

test "a held peg shows how much of its movement the marked knot follows" {
  // The middle knot follows a quarter of any peg's way, and the sun knot is halfway from it to B.
  tab = open_tab("/")
  click_hole(tab, "6,2")
  expect text(tab, ".share") == "63%"
  click_hole(tab, "2,8")
  expect text(tab, ".share") == "13%"
  expect tab.attribute(css(".bearing"), "d") == "M480.0 210.0 L330.0 210.0"
}

test "with reduced motion, the knots go straight to their balance" {
  tab = open_tab("/")
  tab.set_reduced_motion(true)
  drag(tab, "6,2", "8,2")
  expect tab.attribute(css(".marked-knot"), "transform") == "translate(405.0 210.0)"
}

test "every overstrained rope is marked, and the worst one is named" {
  // The middle knot would be at column 6, row 5.25, so the two ropes from there to A would span
  // 6.56 paces.
  tab = open_tab("/?site=3")
  carry(tab, "5,2", "1,1")
  expect text(tab, "#status")
    == "Not there. The rope from peg A to the sun knot would stretch to 3.3 paces, and its limit is 2.9. That would overstrain 1 other rope too."
  expect tab.count(css(".overstrained")) == 2
}

test "a finger can tap a peg and then its hole" {
  tab = open_tab("/")
  for x in [360.0, 480.0] {
    tab.finger_down(css("#board"), x, 120.0)
    tab.finger_up()
  }

  expect is_peg_in(tab, "B", "8,2")
}

test "each marked knot shows its own share" {
  // The sun knot hangs from A, and the moon knot from C.
  tab = open_tab("/?site=3")
  click_hole(tab, "10,9")
  expect text(tab, ".share") == "13% | 63%"
}

test "a peg that's been clicked follows the pointer, but not onto another peg" {
  tab = open_tab("/")
  click_hole(tab, "6,2")
  point_at(tab, "8,2")
  expect text(tab, "#status").starts_with("Peg B is over column 8, row 2.")
  point_at(tab, "2,2")
  expect text(tab, "#status").starts_with("Put peg B in any lit hole.")
}

test "no move is spent by a key that repeats, a browser's shortcut or the right button" {
  tab = open_tab("/")
  tab.right_click(css("#peg-1"))
  expect text(tab, ".peg[aria-pressed=true]") == ""
  tab.focus(css("#peg-1"))
  tab.key_down("enter")
  press_keys(tab, "right ctrl+right")
  tab.key_repeat("enter")
  tab.key_up("enter")
  expect text(tab, "#moves") == "0"
  tab.press("enter")
  expect text(tab, "#moves") == "1" and is_peg_in(tab, "B", "7,2")
}

test "a twitch of the mouse doesn't take a peg from the arrow keys" {
  tab = open_tab("/")
  point_at(tab, "5,5")
  tab.focus(css("#peg-1"))
  press_keys(tab, "right right")
  tab.point_at(css("#board"), 301.0, 300.0)
  tab.press("enter")
  expect is_peg_in(tab, "B", "8,2")
}

test "a finger that's resting on the grass doesn't carry off a peg that another has tapped" {
  tab = open_tab("/")
  tab.finger_down(css("#board"), 300.0, 300.0, finger: 2)
  tab.finger_down(css("#board"), 360.0, 120.0)
  tab.finger_up()
  tab.finger_move(css("#board"), 320.0, 300.0, finger: 2)
  expect text(tab, "#status").starts_with("Put peg B in any lit hole.")
}

// A tablet cancels just the touch that it takes for a palm. A test can't cancel one finger alone,
// but an event that it fires comes from the mouse.
test "a drag goes on when some other pointer is canceled" {
  tab = open_tab("/")
  tab.finger_down(css("#board"), 360.0, 120.0)
  tab.finger_move(css("#board"), 480.0, 120.0)
  tab.fire_event(css("#board"), "pointercancel")
  tab.finger_up()
  expect is_peg_in(tab, "B", "8,2")
}

type Way = keys | click_then_keys | click | tap | mouse_drag | finger_drag

// Takes up peg B and brings it over 8,2, or for a tap just lifts it.
fn take_up(tab: BrowserTab, way: Way) {
  match way {
    :keys => tab.focus(css("#peg-1"))
    :click_then_keys | :click => click_hole(tab, "6,2")
    :mouse_drag => carry(tab, "6,2", "8,2")
    :tap | :finger_drag => tab.finger_down(css("#board"), 360.0, 120.0)
  }

  match way {
    :keys | :click_then_keys => press_keys(tab, "right right")
    :click => point_at(tab, "8,2")
    :tap => tab.finger_up()
    :finger_drag => tab.finger_move(css("#board"), 480.0, 120.0)
    :mouse_drag => {}
  }
}

fn finish(tab: BrowserTab, way: Way) {
  match way {
    :keys | :click_then_keys => tab.press("enter")
    :click | :tap => click_hole(tab, "8,2")
    :mouse_drag => tab.pointer_up()
    :finger_drag => tab.finger_up()
  }
}

test "however a peg is carried, no other pointer disturbs it without a fresh press" {
  set_time_limit(120s)
  way = Way.all[each(0..Way.all.size)]
  tab = open_tab("/")
  tab.set_reduced_motion(true)
  tab.finger_down(css("#board"), 300.0, 300.0, finger: 2)
  take_up(tab, way)
  before = tab.screen()
  expect text(tab, ".peg[aria-pressed=true]") == "B"

  // They pass over a free hole, another peg, this peg's own hole and the verge, and then leave.
  is_mouse_idle = way is not :click | :mouse_drag
  for (x, y) in [(240.0, 360.0), (120.0, 120.0), (360.0, 120.0), (10.0, 300.0)] {
    tab.finger_move(css("#board"), x, y, finger: 2)
    if is_mouse_idle { tab.point_at(css("#board"), x, y) }
    expect tab.screen() == before
  }

  tab.finger_up(finger: 2)
  if is_mouse_idle {
    tab.fire_event(css("#board"), "pointercancel")
    tab.hover(css("h1"))
  }

  expect tab.screen() == before

  finish(tab, way)
  expect is_peg_in(tab, "B", "8,2") and text(tab, "#moves") == "1"
}
