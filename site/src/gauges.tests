import test_tabs { css, open_tab }
import ./player { carry, point_at, text }

test "the gauges follow a peg as it's carried" with test_tabs {
  tab = open_tab("/")
  expect text(tab, ".pole-gauge") == "Sun knot 2.5 paces off"
  expect text(tab, "#wind") == "Wind still"

  // C's rope spans half of 5 by 3, which is 2.92.
  expect text(tab, "#tightest") == "Tightest rope 3.0 of 3.3 paces"

  // The knot follows 5/8 of B's way, and C's rope now spans half of 4.25 by 3, which is 2.601.
  carry(tab, "6,2", "9,2")
  expect text(tab, ".pole-gauge") == "Sun knot 0.7 paces off"
  expect text(tab, "#tightest") == "Tightest rope 2.7 of 3.3 paces"
  expect tab.count(css(".pole.covered")) == 0

  point_at(tab, "10,2")
  expect text(tab, ".pole-gauge") == "Sun knot over its pole"
  expect tab.count(css(".pole.covered")) == 1
}

test "each knot, pole and gauge has the right emblem" with test_tabs {
  // The middle knot starts at column 7, row 5.5, and ends at column 6, row 4.75. The sun is halfway
  // from there to peg A, and the moon is halfway to C.
  tab = open_tab("/?site=3")
  expect text(tab, ".pole-gauge") == "Sun knot 2.2 paces off | Moon knot 1.8 paces off"
  expect tab.attribute(css("[transform='translate(360.0 225.0)'] > circle"), "fill") == "#ffd23f"
  expect tab.attribute(css("[transform='translate(510.0 435.0)'] > circle"), "fill") == "#8fd8ff"
  expect tab.attribute(css(".pole[transform='translate(240.0 172.5)']"), "color") == "#ffd23f"
  expect tab.attribute(css(".pole[transform='translate(450.0 352.5)']"), "color") == "#8fd8ff"
}

test "ropes near their limit turn orange, and the gauge turns red only past it" with test_tabs {
  // D's two ropes are each 2.795 long, and the next longest are 2.36.
  tab = open_tab("/?site=3")
  expect tab.count(css(".taut")) == 2 and tab.count(css(".taut .cord[d*='270.0 405.0']")) == 2
  expect text(tab, "#tightest dd") == "2.8 of 2.9 paces" and text(tab, ".past") == ""
  carry(tab, "5,2", "1,1")
  expect text(tab, ".past") == "3.3 of 2.9 paces"
}

test "a rope that reads as at its limit holds, and isn't shown as past it" with test_tabs {
  // The middle knot would be at column 4.25, row 5, so C's rope would span half of 5.75 by 3,
  // which is 3.24.
  tab = open_tab("/")
  carry(tab, "6,2", "3,2")
  expect text(tab, "#tightest dd") == "3.3 of 3.3 paces" and text(tab, ".past") == ""
  tab.pointer_up()
  expect text(tab, "#moves") == "1"
}
