import test_tabs { BrowserTab, css, open_tab, role }
import ./player { carry, click_hole, drag, is_peg_in, press_keys, text }

with test_tabs

test "the shortcuts do what the help says" {
  tab = open_tab("/")
  drag(tab, "6,2", "7,2")
  tab.press("ctrl+z")
  expect is_peg_in(tab, "B", "6,2")
  tab.press("ctrl+shift+z")
  expect is_peg_in(tab, "B", "7,2")
  press_keys(tab, "r n m h")
  expect text(tab, "#moves") == "0" and text(tab, "h2") == "First Peg"
  expect tab.attribute("Mute", "aria-pressed") == "true" and tab.count(css(".hint")) == 1
  drag(tab, "6,2", "10,2")
  tab.press("n")
  expect text(tab, "h2") == "Give and Take"
}

test "an undo in the middle of a drag ends the drag" {
  tab = open_tab("/")
  drag(tab, "2,2", "3,2")
  carry(tab, "6,2", "8,2")
  tab.press("ctrl+z")
  tab.pointer_up()
  expect text(tab, "#moves") == "0" and is_peg_in(tab, "B", "6,2")
}

test "the game hears no keys while the help is open" {
  tab = open_tab("/")
  drag(tab, "2,2", "3,2")
  if each(true, false) { tab.click("How to play") } else { tab.press("?") }
  expect tab.is_visible(role(:dialog))
  press_keys(tab, "r escape")
  expect not tab.is_visible(role(:dialog)) and text(tab, "#moves") == "1"
}

test "Mute leaves a peg in the hand, and the help puts it back" {
  tab = open_tab("/?site=3")
  click_hole(tab, "10,9")
  tab.press("m")
  expect text(tab, ".peg[aria-pressed=true]") == "C"
  press_keys(tab, "? escape")
  expect text(tab, ".peg[aria-pressed=true]") == "" and is_peg_in(tab, "C", "10,9")
  expect text(tab, "#moves") == "0"
  expect text(tab, "#status") == "Drag a peg to another hole, or tap the peg and then the hole."
}

test "Mute stays on, and a hint keeps its hole secret, though the key is held a little long" {
  tab = open_tab("/?site=3")
  for key in ["m", "h"] {
    tab.key_down(key)
    tab.key_repeat(key)
    tab.key_up(key)
  }

  expect tab.attribute("Mute", "aria-pressed") == "true"
  expect text(tab, "#status") == "The camper would move peg C next. Ask again to see where."
}

// The last key of a chord is the one that repeats.
fn hold_down(tab: BrowserTab, chord: Str) {
  keys = chord.split('+').list()
  for key in keys { tab.key_down(key) }
  tab.key_repeat(keys[keys.size - 1])
  for key in keys.reversed() { tab.key_up(key) }
}

// Keys that give a shortcut something to do, starting from peg B at the first campsite.
table lead_up(chosen: Action) -> Str {
  :undo      => "right enter right enter"
  :redo      => "right enter right enter ctrl+z ctrl+z"
  :restart   => "right enter"
  :next_site => "right right right right enter"
  else       => "enter"
}

test "holding any shortcut does what one press does, but Undo and Redo take a step each repeat" {
  set_time_limit(120s)
  command = all[each(0..all.size)]
  chord = command.keys.replace("mod", "ctrl")
  (held, pressed) = (open_tab("/"), open_tab("/", browser: "other"))
  for tab in [held, pressed] {
    tab.set_reduced_motion(true)
    tab.focus(css("#peg-1"))
    press_keys(tab, lead_up(command.id))
  }

  before = pressed.screen()
  hold_down(held, chord)
  press_keys(pressed, if command.id is :undo | :redo { "{chord} {chord}" } else { chord })
  expect held.screen() == pressed.screen() and pressed.screen() != before
}
