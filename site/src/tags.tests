// That a marked knot can be seen though a peg is on top of it.
import test_tabs { BoundingBox, BrowserTab, css, open_tab }
import ./marks { Mark }
import ./player { carry, play, text }
import ./point { Point }

fn middle(box: BoundingBox) -> Point { Point(box.x + box.width / 2.0, box.y + box.height / 2.0) }

// A disc in the knot's color, with an emblem after it, that's drawn over the pegs.
fn over_pegs(mark: Mark) -> Text { css(".peg ~ * circle[fill='{mark.color}']:has(+ svg)") }

// The knot shows on the peg or touching it, and neither it nor the peg's letter is covered.
fn expect_at_peg(tab: BrowserTab, mark: Mark, peg: Int) {
  expect tab.count(over_pegs(mark)) == 1
  (disc, wood) = (tab.bounding_box(over_pegs(mark)), tab.bounding_box(css("#peg-{peg} .wood")))
  letter = tab.bounding_box(css("#peg-{peg} text"))
  gap = middle(disc).distance(middle(wood)) - disc.width / 2.0
  expect letter.height / 2.0 < gap < wood.width / 2.0
  if tab.count(css(".share")) == 0 { return }
  for label in tab.bounding_boxes(css(".share")) {
    expect not label.overlaps(disc) and not label.overlaps(letter)
  }
}

test "a knot that starts under a peg can be seen, and the peg is lifted as usual" with test_tabs {
  set_time_limit(120s)
  (width, height) = each((1280, 800), (390, 844))
  tab = open_tab("/?hike=832&leg=4")
  tab.resize(width, height)
  tab.set_reduced_motion(true)
  expect_at_peg(tab, :sun, 0)
  expect text(tab, ".pole-gauge dd").starts_with("3.8 paces off") and text(tab, "#par") == "Par 5"
  tab.click("Peg A, column 6, row 3")
  expect text(tab, ".peg[aria-pressed=true]") == "A"
  expect_at_peg(tab, :sun, 0)
}

test "so can one that a peg is held over or put on, until it's uncovered" with test_tabs {
  set_time_limit(120s)
  tab = open_tab("/?site=2")
  tab.set_reduced_motion(true)
  carry(tab, (0, 6), (4, 1))
  expect_at_peg(tab, :sun, 2)
  tab.pointer_up()
  expect_at_peg(tab, :sun, 2)
  expect text(tab, ".pole-gauge dd").starts_with("1.7 paces off")
  play(tab, "C8,5")
  expect_at_peg(tab, :moon, 2)
  expect tab.count(over_pegs(:sun)) == 0
  expect text(tab, ".pole-gauge dd") == "1.0 paces off | 2.4 paces off"
}
