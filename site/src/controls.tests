import test_tabs { css, open_tab }
import ./player { click_hole, drag, is_peg_in, play, resting_place, text }

with test_tabs

test "only a peg that changes holes counts as a move" {
  tab = open_tab("/")
  drag(tab, "10,8", "11,9")
  click_hole(tab, "2,2")
  click_hole(tab, "2,2")
  expect text(tab, ".score") == "0 moves Par 1" and tab.is_disabled("Undo")
  drag(tab, "2,2", "3,2")
  expect text(tab, ".score") == "1 move Par 1"
}

test "moves can be undone and redone, and so can a restart" {
  tab = open_tab("/")
  drag(tab, "2,2", "3,2")
  drag(tab, "6,2", "7,2")
  tab.click("Undo")
  expect text(tab, "#moves") == "1" and is_peg_in(tab, "A", "3,2") and is_peg_in(tab, "B", "6,2")
  tab.click("Redo")
  expect text(tab, "#moves") == "2" and is_peg_in(tab, "B", "7,2") and tab.is_disabled("Redo")
  tab.click("Restart")
  expect text(tab, "#moves") == "0" and is_peg_in(tab, "A", "2,2")
  tab.click("Undo")
  expect text(tab, "#moves") == "2"
}

test "Undo puts back a held peg, and clears a refusal" {
  tab = open_tab("/")
  drag(tab, "2,2", "3,2")
  if each(true, false) { click_hole(tab, "6,2") } else { drag(tab, "10,8", "11,9") }
  tab.click("Undo")
  expect text(tab, "#status").starts_with("Drag a peg") and tab.count(css(".overstrained")) == 0
}

test "two moves give the same shape in either order" {
  tab = open_tab("/")
  moves = [("2,2", "4,4"), ("6,2", "8,1")]
  first = each(0, 1)
  for (from, to) in [moves[first], moves[1 - first]] { drag(tab, from, to) }

  // The middle knot is at column 6, row 5.25, so the sun knot is at column 7, row 3.125.
  expect resting_place(tab, ".marked-knot") == "(420.0 187.5)"
}

test "a hint names a peg, and then its hole, and lasts until a move is made" {
  tab = open_tab("/?site=3")
  tab.click("Hint")
  expect text(tab, "#status") == "The camper would move peg C next. Ask again to see where."
  expect resting_place(tab, "#hinted-peg") == "(600.0 540.0)"
    and tab.count(css("#hinted-hole")) == 0
  tab.click("Hint")
  expect text(tab, "#status") == "The camper would move peg C to column 9, row 7."
  click_hole(tab, "10,9")
  expect resting_place(tab, "#hinted-hole") == "(540.0 420.0)"
  click_hole(tab, "9,7")
  expect tab.count(css(".hint")) == 0
}

test "a hint takes a move back when the pegs are too far astray" {
  set_time_limit(120s)
  tab = open_tab("/?site=4")
  play(tab, "D1,7 B3,9 A1,9 C3,5 D2,3 B1,3 C2,7 A8,2 B9,1 A10,7 D1,6 B1,9")
  expect text(tab, "#moves") == "12"
  for _ in 0..2 { tab.click("Hint") }
  expect text(tab, "#status") == "The camper would move peg B to column 9, row 1."
  tab.click("Restart")
  tab.click("Hint")
  expect tab.count(css("#hinted-peg")) == 1
}

test "a hint is for where the pegs are now, and there's none once the puzzle is solved" {
  tab = open_tab("/?site=3")
  drag(tab, "10,9", "9,7")
  for _ in 0..2 { tab.click("Hint") }
  expect text(tab, "#status") == "The camper would move peg A to column 2, row 1."
  drag(tab, "5,2", "2,1")
  expect tab.is_disabled("Hint")
}

test "a hint or a refusal doesn't outlast a restart, or a change of campsite" {
  tab = open_tab("/")
  drag(tab, "2,2", "3,2")
  if each(true, false) { tab.click("Hint") } else { drag(tab, "3,2", "6,2") }
  expect not text(tab, "#status").starts_with("Drag a peg")
  tab.click(each("Restart", css("nav a", text: "2")))
  expect text(tab, "#status").starts_with("Drag a peg") and tab.count(css(".hint")) == 0
}
