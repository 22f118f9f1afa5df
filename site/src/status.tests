import test_tabs { BrowserTab, css, open_tab }
import ./player { play, play_move, press_keys, text }

with test_tabs

test "a wild campsite that one move wins has a par of 1, which the stars and the words go by" {
  set_time_limit(120s)
  tab = open_tab("/?wild=8")
  expect text(tab, "h2") == "Foxglove Bank" and text(tab, "#par") == "Par 1"
  expect text(tab, ".tip") == "The camper would put this right in 1 move. Can you match that?"
  play(tab, "A3,1")
  expect text(tab, "#status") == "Supper is served! That took 1 move, right on par."
  expect tab.count(css(".award .earned")) == 3

  tab.click("Restart")
  play(tab, "C11,9 A3,1")
  expect text(tab, "#status") == "Supper is served! That took 2 moves, and par is 1."
  expect tab.count(css(".award .earned")) == 2
}

test "a wild par is less than the camper's plan only where there's a short cut" {
  set_time_limit(120s)
  tab = open_tab("/?wild=37")
  expect text(tab, "#par") == "Par 2"
  expect text(tab, ".tip") == "The camper would put this right in 2 moves. Can you match that?"
  play(tab, "B10,7 C10,8")
  expect text(tab, "#status") == "Supper is served! That took 2 moves, right on par."
  tab.visit("/?wild=1")
  expect text(tab, "#par") == "Par 2"
}

test "a hint names the only move that wins, though the camper never used its hole" {
  set_time_limit(120s)
  tab = open_tab("/?site=1")
  play(tab, "A6,1")
  for _ in 0..2 {
    press_keys(tab, "h h")
    expect text(tab, "#status") == "The camper would move peg B to column 9, row 2."
  }

  tab.visit("/?wild=20270106")
  press_keys(tab, "h h")
  expect text(tab, "#status") == "The camper would move peg C to column 10, row 9."
}

// Asks for hints and follows them, until the puzzle is solved.
fn follow_hints(tab: BrowserTab) {
  for _ in 0..12 {
    if tab.count(css(".award")) == 1 { return }
    press_keys(tab, "h h")
    hint = text(tab, "#status")
    play_move(tab, hint.strip_prefix("The camper would move peg ") else panic("there's no hint"))
    expect not text(tab, "#status").starts_with("Refused")
  }

  panic("the hints didn't win")
}

test "hints win from where the camper's own holes are out of reach" {
  set_time_limit(120s)
  (address, moves, count) =
    each(("/?site=5", "A2,4 C10,2 A6,5", "3"), ("/?site=12", "C2,6 B1,7 A3,6 C7,8", "4"))
  tab = open_tab(address)
  tab.set_reduced_motion(true)
  play(tab, moves)
  expect text(tab, "#moves") == count
  follow_hints(tab)
}

test "hints make par from the start of a wild campsite that has a short cut" {
  set_time_limit(120s)
  tab = open_tab("/?wild=37")
  follow_hints(tab)
  expect text(tab, "#status") == "Supper is served! That took 2 moves, right on par."
}

test "a refusal keeps the limit apart from the count of other ropes" {
  tab = open_tab("/?site=3")
  play(tab, "A2,1")
  expect text(tab, "#status")
    == "Refused. The rope from peg A to the sun knot would stretch to 3.1 paces, and its limit is 2.9. That would overstrain 1 other rope too."
}
