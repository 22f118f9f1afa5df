import test_tabs { css, open_tab }
import ./player { play, text }

with test_tabs

test "a wild campsite that one move wins has a par of 1, which the stars and the words go by" {
  set_time_limit(120s)
  tab = open_tab("/?wild=8")
  expect text(tab, "h2") == "Foxglove Bank" and text(tab, "#par") == "Par 1"
  expect text(tab, ".tip") == "The camper would put this right in 1 move. Can you match that?"
  play(tab, "A3,1")
  expect text(tab, "#status") == "Supper is served! That took 1 move, right on par."
  expect tab.count(css(".award .earned")) == 3

  tab.click("Restart")
  play(tab, "C11,9 A3,1")
  expect text(tab, "#status") == "Supper is served! That took 2 moves, and par is 1."
  expect tab.count(css(".award .earned")) == 2
}

test "a wild par is less than the camper's plan only where there's a short cut" {
  set_time_limit(120s)
  tab = open_tab("/?wild=37")
  expect text(tab, "#par") == "Par 2"
  expect text(tab, ".tip") == "The camper would put this right in 2 moves. Can you match that?"
  play(tab, "B10,7 C10,8")
  expect text(tab, "#status") == "Supper is served! That took 2 moves, right on par."
  tab.visit("/?wild=1")
  expect text(tab, "#par") == "Par 2"
}

test "a refusal keeps the limit apart from the count of other ropes" {
  tab = open_tab("/?site=3")
  play(tab, "A2,1")
  expect text(tab, "#status")
    == "Refused. The rope from peg A to the sun knot would stretch to 3.1 paces, and its limit is 2.9. That would overstrain 1 other rope too."
}
