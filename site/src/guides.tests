import test_tabs { css, open_tab }
import ./player { carry, click_hole, is_peg_in, play, resting_place, text }

test "a refused hole is marked along with its ropes, until a peg is picked up" with test_tabs {
  tab = open_tab("/?site=3")
  carry(tab, "5,2", "2,1")
  expect tab.count(css("#refused-hole")) == 0
  tab.pointer_up()
  expect text(tab, "#status").starts_with("Refused.") and is_peg_in(tab, "A", "5,2")
  expect resting_place(tab, "#refused-hole") == "(120.0 60.0)"
  expect tab.count(css(".overstrained")) == 2
  click_hole(tab, "10,9")
  expect tab.count(css("#refused-hole")) == 0
}

test "a hole that's refused as taken is marked for just as long as its refusal shows"
    with test_tabs {
  set_time_limit(120s)
  tab = open_tab("/")
  play(tab, "A3,2 A6,2")
  expect resting_place(tab, "#refused-hole") == "(360.0 120.0)"
  button = each("Mute", "Undo", "Restart", "Hint", "Random site")
  tab.click(button)
  expect text(tab, "#status").starts_with("Refused.") == (button == "Mute")
  expect tab.count(css("#refused-hole")) == if button == "Mute" { 1 } else { 0 }
}
