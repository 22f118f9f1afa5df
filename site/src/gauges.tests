import test_tabs { css, open_tab }
import ./player { carry, point_at, text }

test "the gauges follow a peg as it's carried" with test_tabs {
  tab = open_tab("/")
  expect text(tab, ".pole-gauge") == "Sun knot 2.5 paces off"
  expect text(tab, "#wind") == "Wind still"

  // C's rope spans half of (5, 3), which is 2.92.
  expect text(tab, "#tightest") == "Tightest rope 3.0 of 3.3 paces"

  // The knot follows 5/8 of B's way, and C's rope now spans half of (4.25, 3), which is 2.601.
  carry(tab, (5, 1), (8, 1))
  expect text(tab, ".pole-gauge") == "Sun knot 0.7 paces off"
  expect text(tab, "#tightest") == "Tightest rope 2.7 of 3.3 paces"
  expect tab.count(css(".pole.covered")) == 0

  point_at(tab, (9, 1))
  expect text(tab, ".pole-gauge") == "Sun knot over its pole"
  expect tab.count(css(".pole.covered")) == 1
}
