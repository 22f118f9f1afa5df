import test_tabs { css, open_tab }

with test_tabs

test "the first campsite is drawn in balance" {
  tab = open_tab("/")
  expect tab.texts(css(".peg")) == ["A", "B", "C"]
  expect tab.count(css(".rope")) == 6

  // The pegs are at (180, 60), (600, 480) and (120, 480), and the middle knot is at their average.
  expect tab.attribute(css(".marked-knot"), "transform") == "translate(300.0 340.0)"
  expect tab.attribute(css(".pole"), "transform") == "translate(360.0 340.0)"
  expect tab.count(css(`.cord[d="M180.0 60.0 L240.0 200.0"]`)) == 1
  expect tab.count(css(`.cord[d="M240.0 200.0 L300.0 340.0"]`)) == 1
}
