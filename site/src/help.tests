import test_tabs { open_tab }
import ./player { text }

with test_tabs

test "the help explains hikes, and what their hints cost" {
  tab = open_tab("/")
  tab.click("How to play")
  expect text(tab, ".help").contains("A hike is four campsites")
  expect text(tab, ".help").contains("On a hike, a hint costs the third star")
}

test "the help explains the pause before a hint, hollow stars, and a knot that's under a peg" {
  tab = open_tab("/")
  tab.click("How to play")
  for words in ["wait at least half a second", "the rest are hollow", "on that peg's rim"] {
    expect text(tab, ".help").contains(words)
  }
}

test "the help explains striking out a move" {
  tab = open_tab("/")
  tab.click("How to play")
  expect text(tab, ".help").contains("Strike out a wasted move")
}
