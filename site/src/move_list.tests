import test_tabs { BoundingBox, BrowserTab, css, open_tab }
import ./player { listed, play, press_keys, text }

with test_tabs

// The list has just these moves, numbered from 1, and they're the ones that are counted.
fn expect_moves(tab: BrowserTab, moves: Str) {
  count = moves.words().list().size
  expect listed(tab) == moves and text(tab, "#moves") == "{count}"
  expect tab.texts(css("#move-list .ordinal")) == List.filled_by(count, at => "{at + 1}")
}

test "the list has the moves that count, in order, and in full for a screen reader" {
  set_time_limit(120s)
  tab = open_tab("/?site=3")
  expect text(tab, "#move-list") == "Your moves will be listed here."
  play(tab, "D3,8 A2,1 C9,7 C9,7")
  expect_moves(tab, "D3,8 C9,7")
  expect text(tab, "#move-list .sr-only") == "D to column 3, row 8 | C to column 9, row 7"
  expect not tab.is_visible("Your moves will be listed here.")
  for (button, moves) in [
    ("Undo", "D3,8"),
    ("Redo", "D3,8 C9,7"),
    ("Restart", ""),
    ("Undo", "D3,8 C9,7"),
    ("Random site", ""),
  ] {
    tab.click(button)
    expect_moves(tab, moves)
  }
}

fn is_in_view(tab: BrowserTab, number: Int) -> Bool {
  list = tab.bounding_box(css("#move-list"))
  row = tab.bounding_box(css("#move-list li:nth-child({number})"))
  list.y <= row.y + 1.0 and row.y + row.height <= list.y + list.height + 1.0
}

fn fixtures(tab: BrowserTab) -> List<BoundingBox> {
  tab.bounding_boxes(css("#board, .banner, .buttons button, nav"))
}

test "nothing shifts as the list grows, and it keeps the latest move in view" {
  set_time_limit(240s)
  (width, height) = each((1280, 800), (390, 844), (844, 390))
  tab = open_tab("/?site=3")
  tab.resize(width, height)
  tab.set_reduced_motion(true)
  play(tab, "D3,8")
  after_one = fixtures(tab)
  press_keys(tab, "up enter{" down enter up enter".repeat(14)}")
  expect_moves(tab, "D3,8 D3,7 ".repeat(15).trim())
  expect fixtures(tab) == after_one and not tab.overflows_horizontally(css("html"))
  expect is_in_view(tab, 30) and not is_in_view(tab, 1)
}
