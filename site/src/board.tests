// What the board draws, against figures that were worked out by hand.
import test_tabs { css, open_tab }
import ./player { carry }

with test_tabs

test "the first campsite is drawn in balance" {
  tab = open_tab("/")
  expect tab.texts(css(".peg")) == ["A", "B", "C", "D"]
  expect tab.count(css(".rope")) == 8

  // The middle knot is at the pegs' average, hole 5,5, and each corner is halfway to its peg.
  expect tab.attribute(css(".marked-knot"), "transform") == "translate(330.0 210.0)"
  expect tab.attribute(css(".pole"), "transform") == "translate(480.0 210.0)"
  expect tab.count(css(`.cord[d="M360.0 120.0 L330.0 210.0"]`)) == 1
  expect tab.count(css(`.cord[d="M330.0 210.0 L300.0 300.0"]`)) == 1
}

test "the cloth hangs from its knots, and the picnic is where the canopy should be" {
  tab = open_tab("/")
  hem = tab.attribute(css(".hem"), "d") else ""
  expect ["210.0 210.0", "330.0 210.0", "450.0 390.0", "210.0 390.0"].all(
    corner => hem.contains(corner)
  )
  expect tab.attribute(css(".picnic"), "transform")
    == "translate(360.0 300.0) rotate(-9) scale(0.85)"
}

test "the cloth's color goes by the campsite's number, or by its hike's" {
  set_time_limit(120s)

  // The browser gives back #f2674a and #3f8fe0 in this form.
  (query, color) = each(
    (each("site=1", "site=7", "wild=7", "hike=7&leg={each(1..=4)}"), "rgb(242, 103, 74)"),
    (each("site=2", "wild=8", "hike=8&leg=1"), "rgb(63, 143, 224)"),
  )
  expect open_tab("/?{query}").attribute(css(".cloth"), "style") == "color: {color};"
}

test "the wisps blow the way that the wind shifts the knots" {
  tab = open_tab("/?site=4")
  expect tab.texts(css("#wind dd")) == ["fresh, from the southwest"]
  expect tab.count(css(".gust[transform*='rotate(-18)']")) == 12

  // In still air the middle knot is at column 4.75, row 5.5, and the sun knot is at the average of
  // that, 1,4 and 5,2. In this web a corner drifts twice as far as the wind pushes, which is 0.3
  // east and 0.1 north.
  expect tab.count(css(".marked-knot[transform='translate(251.0 218.0)']")) == 1
  tab.visit("/?site=1")
  expect tab.count(css(".gust")) == 0
}

test "the lights are on only while the puzzle is solved" {
  tab = open_tab("/")
  carry(tab, "6,2", "10,2")
  expect tab.count(css(".bulb")) == 0
  tab.pointer_up()
  expect tab.count(css(".bulb")) == 24
  tab.click("Undo")
  expect tab.count(css(".bulb")) == 0
}

test "a knot fits inside its pole's ring just when it's within a fifth of a pace" {
  tab = open_tab("/")

  // The ring's line is 3 wide, so its inner edge is at 25, which leaves the knot 12 to spare.
  expect tab.attribute(css(".ring"), "r") == "26.5"
  expect tab.attribute(css(".marked-knot > circle"), "r") == "13"
}
