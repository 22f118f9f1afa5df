// When a request for a hint takes a leg's third star, and when it only warns.
import test_tabs { BrowserTab, css, open_blank_tab, open_tab, wait }
import ./campsite { Campsite }
import ./hiker {
  accept_hint, expect_peg_named, expect_warning, helped_legs, leg_stars, open_leg, store_entries,
  warning,
}
import ./player { listed, play, play_plan, press_keys, text }
import ./sound { QuietSpeaker, Speaker }

with test_tabs

test "quick requests only leave the warning showing, so the leg can still earn three stars" {
  set_time_limit(120s)
  way = each("three clicks", "double click", "double tap", "keys")
  tab = open_blank_tab()
  if way == "double tap" {
    tab.add_touch_screen()
    tab.resize(390, 844)
  }

  tab.visit("/?hike=7&leg=1")
  tab.set_reduced_motion(true)
  match way {
    "three clicks" => for _ in 0..3 {
      tab.click("Hint")
      wait(300ms)
    }
    "double click" => tab.double_click("Hint")
    "double tap" => for _ in 0..2 { tab.tap("Hint") }
    else => press_keys(tab, "h h")
  }

  expect_warning(tab)
  expect helped_legs(tab) == []
  play(tab, "A6,1 C1,8")
  expect tab.count(css(".award .earned")) == 3
  for _ in 0..2 {
    expect text(tab, "#par") == "Best 2 · Par 2" and text(tab, "#hike-total") == "3 of 12 stars"
    tab.reload()
  }
}

test "a request after a pause takes the hint, and a hint that costs nothing answers at once" {
  set_time_limit(120s)
  (tab, _) = open_leg(7, 1)
  tab.click("Hint")
  wait(600ms)
  tab.click("Hint")
  expect_peg_named(tab)
  expect text(tab, "#status").contains("peg A") and helped_legs(tab) == [1]
  wait(100ms)
  tab.click("Hint")
  expect text(tab, "#status") == "The camper would move peg A to column 6, row 1."

  tab.visit("/?site=3")
  tab.double_click("Hint")
  expect text(tab, "#status") == "The camper would move peg C to column 9, row 7."
}

test "a hint that another tab has just paid for answers at once, though the warning is showing" {
  tab = open_tab("/?hike=7&leg=1")
  tab.press("h")
  store_entries(tab, [`"7-1":{"is_helped":true}`])
  tab.press("h")
  expect_peg_named(tab)
}

fn make_first_move(tab: BrowserTab, site: Campsite) {
  play_plan(tab, Campsite { ..site, plan: site.plan[..1] })
}

test "a warning costs nothing, and three stars make hints free" {
  set_time_limit(120s)
  (tab, site) = open_leg(7, 2)
  tab.click("Hint")
  expect_warning(tab)
  wait(1s)
  make_first_move(tab, site)
  tab.click("Undo")
  tab.click("Hint")
  expect_warning(tab)
  play_plan(tab, site)
  expect tab.count(css(".award .earned")) == 3 and text(tab, "#par") == "Best 3 · Par 3"

  tab.click("Restart")
  tab.click("Hint")
  expect_peg_named(tab)
  expect leg_stars(tab) == [0, 3, 0, 0] and helped_legs(tab) == []
  play_plan(tab, site)
  expect text(tab, "#status") == "Supper is served! That took 3 moves, right on par."
  expect tab.count(css(".award .earned")) == 3
}

test "a move, Undo, Redo, Restart or leaving withdraws the offer of a hint" {
  set_time_limit(120s)
  (tab, site) = open_leg(7, 4)
  make_first_move(tab, site)
  for step in "Undo Redo Restart move leave reload".words() {
    tab.press("h")
    expect_warning(tab)
    wait(1s)
    match step {
      "move" => make_first_move(tab, site)
      "leave" => {
        tab.click("Leg 1, 0 of 3 stars")
        expect text(tab, "#status") != warning
        tab.back()
      }
      "reload" => tab.reload()
      else => tab.click(step)
    }

    expect text(tab, "#status") != warning
  }

  // A key that's held down doesn't ask twice.
  tab.key_down("h")
  wait(1s)
  tab.key_repeat("h")
  tab.key_up("h")
  expect_warning(tab)
  expect tab.stored(:local, "hikes") is none
}

fn ask_after_a_second(tab: BrowserTab) {
  wait(1s)
  tab.click("Hint")
}

test "a refused move or a lifted peg withdraws the offer, so the next request warns again" {
  set_time_limit(120s)
  (tab, _) = open_leg(7, 1)
  tab.click("Hint")
  play(tab, "A10,8")
  expect text(tab, "#status") == "Refused. Peg B is already in that hole."
  ask_after_a_second(tab)
  expect_warning(tab)

  tab.click(css("#peg-0"))
  wait(1s)
  tab.press("h")
  expect_warning(tab)
  expect tab.count(css(".peg[aria-pressed=true]")) == 0

  tab.click(css("#peg-0"))
  tab.press("escape")
  expect text(tab, "#status") == "Drag a peg to another hole, or tap the peg and then the hole."
  ask_after_a_second(tab)
  expect_warning(tab)
  expect helped_legs(tab) == []

  ask_after_a_second(tab)
  expect_peg_named(tab)
  expect text(tab, "#status").contains("peg A") and helped_legs(tab) == [1]
}

test "a refused strike withdraws the offer, so the next request warns again" {
  set_time_limit(120s)
  (tab, _) = open_leg(7, 3)
  play(tab, "D1,7 A2,3 C10,8")
  tab.click("Hint")
  tab.click("Strike out move 1")
  expect text(tab, "#status")
    == "Move 1 must stay, or move 3 would overstrain the rope from peg C to the moon knot."
  ask_after_a_second(tab)
  expect_warning(tab)
  expect helped_legs(tab) == []
  play(tab, "B10,3")
  expect text(tab, "#moves") == "4" and tab.count(css(".award .earned")) == 3
}

test "the offer stands through Mute and the help, which leave its warning showing" {
  set_time_limit(120s)
  tab = open_tab("/?hike=7&leg=1")
  press_keys(tab, "h m")
  tab.click("How to play")
  wait(1s)
  tab.click("Back to the picnic")
  expect_warning(tab)
  tab.click("Hint")
  expect_peg_named(tab)
  expect text(tab, "#status").contains("peg A") and helped_legs(tab) == [1]
}

test "a free hint stays when another tab clears the hikes, and the next request only warns" {
  set_time_limit(120s)
  (tab, _) = open_leg(7, 1)
  play(tab, "A6,1 C1,8")
  expect tab.count(css(".award .earned")) == 3
  tab.click("Restart")
  tab.click("Hint")
  expect_peg_named(tab)

  tab.store(:local, "hikes", none)
  expect_peg_named(tab)
  expect text(tab, "#status").contains("peg A")
  expect text(tab, "#par") == "Par 2" and text(tab, "#hike-total") == "0 of 12 stars"
  tab.click("Hint")
  expect_warning(tab)
  expect helped_legs(tab) == []
  play(tab, "A6,1 C1,8")
  expect tab.count(css(".award .earned")) == 3
}

test "a hint that was paid for stays when another tab clears its mark" {
  set_time_limit(120s)
  (tab, _) = open_leg(7, 1)
  accept_hint(tab)
  tab.store(:local, "hikes", none)
  expect_peg_named(tab)
  expect helped_legs(tab) == []
  tab.press("h")
  expect_warning(tab)
}

test "a hint that was free never marks a leg, though the leg's stars have since been lost" {
  tab = open_tab("/?hike=7&leg=1")
  store_entries(tab, [`"7-1":{"best":2,"is_helped":false}`])
  is_heard = each(false, true)
  if is_heard { tab.press("h") }
  tab.store(:local, "hikes", none, is_heard: is_heard)
  ask_after_a_second(tab)
  expect helped_legs(tab) == [] and tab.stored(:local, "hikes") is none
  if is_heard { expect_warning(tab) } else { expect_peg_named(tab) }
}

table Pause | length: Duration {
  instant   | 0ms
  brief     | 300ms
  too_short | 499ms
  enough    | 500ms
  long      | 1m
}

type Step =
  | click_hint
  | press_h
  | mute
  | lift_or_drop
  | carry
  | refused_move
  | escape
  | strike
  | undo

type Session = List<(Pause, Step)> where it.size <= 12

// After D to 1,7, A to 2,3 and C to 10,8, the first move can't be struck out.
fn take_step(tab: BrowserTab, step: Step) {
  if step is :lift_or_drop | :carry | :refused_move { tab.focus(css("#peg-0")) }
  match step {
    :click_hint => tab.click("Hint")
    :press_h => tab.press("h")
    :mute => tab.press("m")
    :lift_or_drop => tab.press("enter")
    :carry => tab.press("right")
    :refused_move => press_keys(tab, "left down down down down enter")
    :escape => tab.press("escape")
    :strike => if tab.is_visible("Strike out move 1") { tab.click("Strike out move 1") }
    :undo => tab.press("ctrl+z")
  }
}

// Whether a step would leave the status line as it is, when no peg is held.
fn is_idle(tab: BrowserTab, step: Step) -> Bool {
  match step {
    :mute | :escape => true
    :strike => listed(tab) == ""
    :undo => tab.is_disabled("Undo")
    else => false
  }
}

// This goes only by what the player does and sees.
test "a leg is marked just by a request at its warning, half a second or more after the last" (
  session: Session,
) with Speaker = QuietSpeaker {} {
  set_time_limit(120s)
  tab = open_tab("/?hike=7&leg=3")
  for (peg, keys) in [(3, "down down down"), (0, "right down down"), (2, "right right right up")] {
    tab.focus(css("#peg-{peg}"))
    press_keys(tab, "{keys} enter")
  }

  expect listed(tab) == "D1,7 A2,3 C10,8"
  var since_request = 0ms
  for (pause, step) in [(Pause.instant, Step.press_h)] + session + [(Pause.enough, Step.press_h)] {
    wait(pause.length)
    since_request += pause.length
    is_request = step is :click_hint | :press_h
    was_warning = text(tab, "#status") == warning
    is_accepted = is_request and was_warning and since_request >= 500ms
    will_warn = is_request or (was_warning and is_idle(tab, step))
    take_step(tab, step)
    expect helped_legs(tab) == if is_accepted { [3] } else { [] }
    if is_accepted { return expect_peg_named(tab) }
    expect tab.count(css(".hint")) == 0 and tab.stored(:local, "hikes") is none
    expect (text(tab, "#status") == warning) == will_warn
    if is_request { since_request = 0ms }
  }
}
