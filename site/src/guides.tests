import test_tabs { BrowserTab, css, open_tab }
import ./player { carry, text }

fn expect_clear_labels(tab: BrowserTab) {
  board = tab.bounding_box(css("#board"))
  (labels, poles) = (tab.bounding_boxes(css(".share")), tab.bounding_boxes(css(".pole")))
  expect labels.size == poles.size
  for i, label in labels {
    expect not label.overlaps(poles[i])
    expect board.x <= label.x and label.x + label.width <= board.x + board.width
    expect board.y <= label.y and label.y + label.height <= board.y + board.height
  }
}

test "a knot's label doesn't hide the pole that it's near" with test_tabs {
  tab = open_tab("/?site=3")
  tab.set_reduced_motion(true)
  carry(tab, (4, 1), (1, 0))
  expect text(tab, ".share") == "63% | 13%"
  expect_clear_labels(tab)
}

test "labels stay clear as pegs are carried about, on a desktop and on a phone" with test_tabs {
  set_time_limit(120s)
  tab = open_tab("/?site=4")
  (width, height) = each((1280, 800), (390, 800))
  tab.resize(width, height)
  tab.set_reduced_motion(true)
  for peg in 0..2 {
    tab.focus(css("#peg-{peg}"))
    for key in "up up up right right down right down right down left".split(' ') {
      tab.press(key)
      expect_clear_labels(tab)
    }

    tab.press("escape")
  }
}
