import test_tabs { css, open_tab }
import ./player { click_hole, play, text }

with test_tabs

test "the campsite that README.md plays through goes as it says" {
  set_time_limit(120s)
  tab = open_tab("/?site=3")
  expect text(tab, ".pole-gauge") == "Sun knot 2.2 paces off | Moon knot 1.8 paces off"
  play(tab, "A2,1")
  expect text(tab, "#status").starts_with(
    "Refused. The rope from peg A to the sun knot would stretch to 3.1 paces, and its limit is 2.9."
  )
  click_hole(tab, "10,9")
  expect text(tab, ".share") == "13% | 63%"
  click_hole(tab, "9,7")
  expect text(tab, ".pole-gauge") == "Sun knot 2.0 paces off | Moon knot 0.4 paces off"
  play(tab, "A2,1")
  expect text(tab, "#status") == "Supper is served! That took 2 moves, right on par."
  expect tab.count(css(".award .earned")) == 3
}

test "random use breaks nothing" {
  set_time_limit(120s)
  open_tab(each("/", "/?hike=7")).run_random_steps(60)
}
