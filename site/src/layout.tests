// What is in view in windows of each size.
import random
import test_tabs { BoundingBox, BrowserTab, css, open_tab, wait }
import ./hiker { expect_warning }
import ./player { play, press_keys, tab_to, text }

with test_tabs

test "the page fits a phone, and choosing a campsite brings its board into view" {
  tab = open_tab("/?site=12")
  tab.resize(340, 600)
  expect not tab.overflows_horizontally(css("html"))
  tab.click("Random site")
  expect tab.bounding_box(css("#board")).y > 0.0
}

// The whole board and the whole status line are in the window, and neither covers the other.
fn expect_in_view(tab: BrowserTab, width: Int, height: Int) {
  (board, banner) = (tab.bounding_box(css("#board")), tab.bounding_box(css(".banner")))
  expect not board.overlaps(banner) and not tab.overflows_horizontally(css("html"))
  for box in [board] + tab.bounding_boxes(css(".banner, .banner > *")) {
    expect 0.0 <= box.x and box.x + box.width <= F64(width)
    expect 0.0 <= box.y and box.y + box.height <= F64(height)
  }
}

test "on a phone on its side, a refusal can be read with the whole board in view" {
  set_time_limit(120s)
  (width, height) = each((844, 390), (667, 375))
  tab = open_tab("/?site=3")
  tab.resize(width, height)
  tab.focus(css("#peg-0"))
  press_keys(tab, "left left left up enter")
  expect text(tab, "#status").starts_with("Refused.")
  expect_in_view(tab, width, height)
}

test "on any phone on its side, each kind of message can be read with the whole board in view" {
  set_time_limit(120s)
  (width, height) = each((844, 390), (667, 375), (932, 430), (640, 360))
  tab = open_tab("/")
  tab.resize(width, height)
  tab.set_reduced_motion(true)

  // Full Sail has a long tip. These keys hold a peg, aim it too far, and have that refused.
  tab.click(css("nav a", text: "9"))
  expect_in_view(tab, width, height)
  tab.focus(css("#peg-2"))
  for keys in ["enter", "left left left left left left left left left left", "enter"] {
    press_keys(tab, keys)
    expect_in_view(tab, width, height)
  }

  expect text(tab, "#status").contains("other rope")
  tab.click("Hint")
  expect_in_view(tab, width, height)

  tab.click(css("nav a[href='?site=1']"))
  tab.focus(css("#peg-1"))
  press_keys(tab, "right enter right right right enter")
  expect tab.is_visible("Next site")
  expect_in_view(tab, width, height)
}

test "in a short, narrow window, a refusal, a win and a warning are in view with the board" {
  set_time_limit(120s)
  (width, height) = each((683, 650), (768, 500), (600, 600), (799, 700), (480, 480))
  tab = open_tab("/?site=3")
  tab.resize(width, height)
  tab.set_reduced_motion(true)
  expect_in_view(tab, width, height)
  board = tab.bounding_box(css("#board"))
  for (move, opening) in [("A2,1", "Refused."), ("C9,7", "Drag a peg"), ("A2,1", "Supper")] {
    play(tab, move)
    expect text(tab, "#status").starts_with(opening) and tab.bounding_box(css("#board")) == board
    expect_in_view(tab, width, height)
  }

  tab.visit("/?hike=7&leg=1")
  tab.press("h")
  expect_warning(tab)
  expect_in_view(tab, width, height)
}

// Windows of at least 480 pixels each way: those on either side of a round size, and some at
// random.
fn windows() -> List<(Int, Int)> {
  var rng = random.new(1)
  [480, 481, 599, 600, 799, 800, 1920].flat_map(
    width => [480, 481, 599, 600, 800].map(height => (width, height))
  ) + List.filled_by(25, _ => (480 + rng.below(700), 480 + rng.below(400)))
}

// Where the board is in each window, once it's been seen to be in view with the status line.
fn boards_in_view(tab: BrowserTab) -> List<BoundingBox> {
  var boards = List<BoundingBox>()
  for (width, height) in windows() {
    tab.resize(width, height)
    expect_in_view(tab, width, height)
    expect tab.bounding_box(css(".banner")).height >= tab.bounding_box(css("#status")).height
    boards.push(tab.bounding_box(css("#board")))
  }

  tab.resize(1280, 800)
  boards
}

// Full Sail has the longest tip. These are the longest messages, without a win's stars and with.
test "in any window of 480 pixels or more, the board stays put, with the status line in view" {
  set_time_limit(240s)
  site = each(9, 12)
  tab = open_tab("/?site={site}")
  tab.set_reduced_motion(true)
  boards = boards_in_view(tab)
  if site == 9 {
    play(tab, "C1,9")
    expect text(tab, "#status").contains("other rope")
  } else {
    play(tab, "A4,2 C10,6 D7,9 B9,1 E5,9")
    expect tab.is_visible("Next site") and boards_in_view(tab) == boards
    tab.click("Strike out move 1")
    expect text(tab, "#status").ends_with("from the moon knot to the heart knot.")
  }

  expect boards_in_view(tab) == boards
}

test "the board is as large as the window allows on a desktop, and on a phone either way up" {
  tab = open_tab("/?site=3")
  expect tab.bounding_box(css("#board")).width == 768.0
  tab.resize(390, 844)
  expect tab.bounding_box(css("#board")).width == tab.bounding_box(css("main")).width
  tab.resize(844, 390)
  expect tab.bounding_box(css("#board")).width.round() == 410.0
}

test "a hike can be played by keyboard, on a phone either way up" {
  set_time_limit(120s)
  (width, height) = each((340, 600), (640, 360))
  tab = open_tab("/")
  tab.resize(width, height)
  tab.set_reduced_motion(true)
  for target in ["Go hiking", "Leg 4, 0 of 3 stars", "Leg 1, 0 of 3 stars"] {
    tab_to(tab, target)
    tab.press("enter")
    expect_in_view(tab, width, height)
  }

  tab.press("h")
  expect_warning(tab)
  expect_in_view(tab, width, height)
  wait(500ms)
  tab.press("h")
  tab_to(tab, css("#peg-1"))
  press_keys(tab, "right up up enter tab left left up enter")
  expect text(tab, "#status") == "Supper is served! That took 2 moves with a hint, right on par."
  expect_in_view(tab, width, height)
  expect not tab.overflows_horizontally("Leg 1, 2 of 3 stars, helped")
  tab_to(tab, "Next site")
  tab.press("enter")
  expect text(tab, ".eyebrow") == "Hike 1, leg 2 of 4"
}
