// What a hint shows, and how long it lasts. offer.tests has what one costs on a hike, and
// advice.tests has which move it names.
import test_tabs { BrowserTab, css, open_tab }
import ./hiker { accept_hint, expect_peg_named, open_leg }
import ./player { click_hole, drag, play, play_move, press_keys, resting_place, text }

with test_tabs

test "a hint names a peg, and then its hole, and lasts until a move is made" {
  tab = open_tab("/?site=3")
  tab.click("Hint")
  expect text(tab, "#status") == "The camper would move peg C next. Ask again to see where."
  expect resting_place(tab, "#hinted-peg") == "(600.0 540.0)"
    and tab.count(css("#hinted-hole")) == 0
  tab.click("Hint")
  expect text(tab, "#status") == "The camper would move peg C to column 9, row 7."
  click_hole(tab, "10,9")
  expect resting_place(tab, "#hinted-hole") == "(540.0 420.0)"
  click_hole(tab, "9,7")
  expect tab.count(css(".hint")) == 0
}

test "a hint is for where the pegs are now, and there's none once the puzzle is solved" {
  tab = open_tab("/?site=3")
  drag(tab, "10,9", "9,7")
  for _ in 0..2 { tab.click("Hint") }
  expect text(tab, "#status") == "The camper would move peg A to column 2, row 1."
  drag(tab, "5,2", "2,1")
  expect tab.is_disabled("Hint")
}

test "a hint or a refusal doesn't outlast a restart, or a change of campsite" {
  tab = open_tab("/")
  drag(tab, "2,2", "3,2")
  if each(true, false) { tab.click("Hint") } else { drag(tab, "3,2", "6,2") }
  expect not text(tab, "#status").starts_with("Drag a peg")
  tab.click(each("Restart", css("nav a", text: "2")))
  expect text(tab, "#status").starts_with("Drag a peg") and tab.count(css(".hint")) == 0
}

test "a hint that's been given outlasts a lifted peg, a refused move and a refused strike" {
  set_time_limit(120s)
  (tab, _) = open_leg(7, 3)
  play(tab, "D1,7 A2,3 C10,8")
  accept_hint(tab)
  play(tab, "A1,7")
  expect text(tab, "#status").starts_with("Refused.") and tab.count(css("#hinted-peg")) == 1
  tab.click("Strike out move 1")
  tab.click(css("#peg-0"))
  tab.press("escape")
  expect_peg_named(tab)
  tab.press("h")
  expect text(tab, "#status") == "The camper would move peg B to column 10, row 3."
}

test "a hint names the only move that wins, though the camper never used its hole" {
  set_time_limit(120s)
  tab = open_tab("/?site=1")
  play(tab, "A6,1")
  for _ in 0..2 {
    press_keys(tab, "h h")
    expect text(tab, "#status") == "The camper would move peg B to column 9, row 2."
  }

  tab.visit("/?wild=20270106")
  press_keys(tab, "h h")
  expect text(tab, "#status") == "The camper would move peg C to column 10, row 9."
}

test "a hint takes a move back when the pegs are too far astray" {
  set_time_limit(120s)
  tab = open_tab("/?site=4")
  play(tab, "D1,7 B3,9 A1,9 C3,5 D2,3 B1,3 C2,7 A8,2 B9,1 A10,7 D1,6 B1,9")
  expect text(tab, "#moves") == "12"
  for _ in 0..2 { tab.click("Hint") }
  expect text(tab, "#status") == "The camper would move peg B to column 9, row 1."
  tab.click("Restart")
  tab.click("Hint")
  expect tab.count(css("#hinted-peg")) == 1
}

// Asks for hints and follows them, until the puzzle is solved.
fn follow_hints(tab: BrowserTab) {
  for _ in 0..12 {
    if tab.count(css(".award")) == 1 { return }
    press_keys(tab, "h h")
    hint = text(tab, "#status")
    play_move(tab, hint.strip_prefix("The camper would move peg ") else panic("there's no hint"))
    expect not text(tab, "#status").starts_with("Refused")
  }

  panic("the hints didn't win")
}

test "hints win from where the camper's own holes are out of reach" {
  set_time_limit(120s)
  (address, moves, count) =
    each(("/?site=5", "A2,4 C10,2 A6,5", "3"), ("/?site=12", "C2,6 B1,7 A3,6 C7,8", "4"))
  tab = open_tab(address)
  tab.set_reduced_motion(true)
  play(tab, moves)
  expect text(tab, "#moves") == count
  follow_hints(tab)
}

test "hints make par from the start of a wild campsite that has a short cut" {
  set_time_limit(120s)
  tab = open_tab("/?wild=37")
  follow_hints(tab)
  expect text(tab, "#status") == "Supper is served! That took 2 moves, right on par."
}
