import test_tabs { css, open_tab }
import ./player { click_hole, drag, is_peg_in, resting_place, text }

with test_tabs

test "only a peg that changes holes counts as a move" {
  tab = open_tab("/")
  drag(tab, "10,8", "11,9")
  click_hole(tab, "2,2")
  click_hole(tab, "2,2")
  expect text(tab, ".score") == "0 moves Par 1" and tab.is_disabled("Undo")
  drag(tab, "2,2", "3,2")
  expect text(tab, ".score") == "1 move Par 1"
}

test "moves can be undone and redone, and so can a restart" {
  tab = open_tab("/")
  drag(tab, "2,2", "3,2")
  drag(tab, "6,2", "7,2")
  tab.click("Undo")
  expect text(tab, "#moves") == "1" and is_peg_in(tab, "A", "3,2") and is_peg_in(tab, "B", "6,2")
  tab.click("Redo")
  expect text(tab, "#moves") == "2" and is_peg_in(tab, "B", "7,2") and tab.is_disabled("Redo")
  tab.click("Restart")
  expect text(tab, "#moves") == "0" and is_peg_in(tab, "A", "2,2")
  tab.click("Undo")
  expect text(tab, "#moves") == "2"
}

test "Undo puts back a held peg, and clears a refusal" {
  tab = open_tab("/")
  drag(tab, "2,2", "3,2")
  if each(true, false) { click_hole(tab, "6,2") } else { drag(tab, "10,8", "11,9") }
  tab.click("Undo")
  expect text(tab, "#status").starts_with("Drag a peg") and tab.count(css(".overstrained")) == 0
}

test "two moves give the same shape in either order" {
  tab = open_tab("/")
  moves = [("2,2", "4,4"), ("6,2", "8,1")]
  first = each(0, 1)
  for (from, to) in [moves[first], moves[1 - first]] { drag(tab, from, to) }

  // The middle knot is at column 6, row 5.25, so the sun knot is at column 7, row 3.125.
  expect resting_place(tab, ".marked-knot") == "(420.0 187.5)"
}
