import test_tabs { BoundingBox, BrowserTab, css, open_blank_tab, open_tab, wait }
import ./hiker { accept_hint, expect_warning, helped_legs }
import ./player { click_hole, is_peg_in, listed, play, press_keys, tab_to, text }

with test_tabs

// The list has just these moves, numbered from 1, and they're the ones that are counted.
fn expect_moves(tab: BrowserTab, moves: Str) {
  count = moves.words().list().size
  expect listed(tab) == moves and text(tab, "#moves") == "{count}"
  expect tab.texts(css("#move-list .ordinal")) == List.filled_by(count, at => "{at + 1}")
}

test "the list has the moves that count, in order, and in full for a screen reader" {
  set_time_limit(120s)
  tab = open_tab("/?site=3")
  expect text(tab, "#move-list") == "Your moves will be listed here."
  play(tab, "D3,8 A2,1 C9,7 C9,7")
  expect_moves(tab, "D3,8 C9,7")
  expect text(tab, "#move-list .sr-only") == "D to column 3, row 8 | C to column 9, row 7"
  expect not tab.is_visible("Your moves will be listed here.")
  for (button, moves) in [
    ("Undo", "D3,8"),
    ("Redo", "D3,8 C9,7"),
    ("Restart", ""),
    ("Undo", "D3,8 C9,7"),
    ("Random site", ""),
  ] {
    tab.click(button)
    expect_moves(tab, moves)
  }
}

fn is_in_view(tab: BrowserTab, number: Int) -> Bool {
  list = tab.bounding_box(css("#move-list"))
  row = tab.bounding_box(css("#move-list li:nth-child({number})"))
  list.y <= row.y + 1.0 and row.y + row.height <= list.y + list.height + 1.0
}

fn fixtures(tab: BrowserTab) -> List<BoundingBox> {
  tab.bounding_boxes(css("#board, .banner, .buttons button, nav"))
}

test "nothing shifts as the list grows, the latest move is in view, and all can be reached" {
  set_time_limit(240s)
  (width, height) = each((1280, 800), (390, 844), (844, 390))
  tab = open_tab("/?site=3")
  tab.resize(width, height)
  tab.set_reduced_motion(true)
  play(tab, "D3,8")
  after_one = fixtures(tab)
  press_keys(tab, "up enter{" down enter up enter".repeat(14)}")
  expect_moves(tab, "D3,8 D3,7 ".repeat(15).trim())
  expect fixtures(tab) == after_one and not tab.overflows_horizontally(css("html"))
  expect is_in_view(tab, 30) and not is_in_view(tab, 1)

  for number in 1..=30 {
    tab_to(tab, "Strike out move {number}")
    expect is_in_view(tab, number)
  }

  strike(tab, 2)
  moves = "D3,8 D3,7 ".repeat(14).trim()
  expect_moves(tab, moves)
  expect is_peg_in(tab, "D", "3,7") and is_in_view(tab, 2) and tab.is_focused("Strike out move 2")
  tab.click("Restart")
  expect_moves(tab, "")
  tab.click("Undo")
  expect_moves(tab, moves)
  expect fixtures(tab) == after_one
}

fn strike(tab: BrowserTab, number: Int) { tab.click("Strike out move {number}") }

test "a strike takes back an early move alone, as one step for Undo and Redo" {
  set_time_limit(120s)
  tab = open_tab("/?site=3")
  play(tab, "D3,8 A2,1 C9,7")
  strike(tab, 1)
  expect_moves(tab, "C9,7")
  expect is_peg_in(tab, "D", "2,8") and is_peg_in(tab, "C", "9,7")
  expect text(tab, ".pole-gauge dd") == "2.0 paces off | 0.4 paces off"
  tab.click("Undo")
  expect_moves(tab, "D3,8 C9,7")
  expect is_peg_in(tab, "D", "3,8")
  tab.click("Redo")
  expect_moves(tab, "C9,7")

  // Striking out the winning move takes the win back, but not the best.
  play(tab, "A2,1")
  expect tab.count(css(".award .earned")) == 3 and tab.is_visible("Next site")
  strike(tab, 2)
  expect is_peg_in(tab, "A", "5,2") and text(tab, "#par") == "Best 2 · Par 2"
  expect tab.count(css(".award")) == 0 and not tab.is_visible("Next site")
  play(tab, "D3,8")
  expect_moves(tab, "C9,7 D3,8")
}

test "a strike that leaves a win makes it a shorter one, which is saved" {
  set_time_limit(120s)
  tab = open_tab("/?site=1")
  play(tab, "B9,2 B10,2")
  expect tab.count(css(".award .earned")) == 2 and text(tab, "#par") == "Best 2 · Par 1"
  strike(tab, 1)
  expect is_peg_in(tab, "B", "10,2")
  expect text(tab, "#status") == "Supper is served! That took 1 move, right on par."
  expect tab.count(css(".award .earned")) == 3 and text(tab, "#par") == "Best 1 · Par 1"
  tab.click("Undo")
  expect text(tab, "#status") == "Supper is served! That took 2 moves, and par is 1."
  expect text(tab, "#par") == "Best 1 · Par 1"
  tab.reload()
  expect text(tab, "#total") == "3 of 36 stars"
}

test "a strike can win a leg, and isn't help" {
  set_time_limit(120s)
  tab = open_tab("/?hike=7&leg=1")
  play(tab, "B9,7 A6,1 C1,8")
  expect text(tab, ".pole-gauge dd") == "0.3 paces off | 0.3 paces off"
  tab.click("Hint")
  strike(tab, 1)
  expect is_peg_in(tab, "B", "10,8")
  expect text(tab, "#status") == "Supper is served! That took 2 moves, right on par."
  expect text(tab, "#par") == "Best 2 · Par 2" and text(tab, "#hike-total") == "3 of 12 stars"
  expect tab.is_visible("Leg 1, 3 of 3 stars") and tab.count(css(".helped")) == 0
}

test "a strike that wins a helped leg in par earns two stars, and the leg stays marked" {
  set_time_limit(120s)
  tab = open_tab("/?hike=7&leg=1")
  accept_hint(tab)
  play(tab, "B9,7 A6,1 C1,8")
  strike(tab, 1)
  expect text(tab, "#status") == "Supper is served! That took 2 moves with a hint, right on par."
  expect tab.count(css(".award .earned")) == 2 and helped_legs(tab) == [1]
  expect text(tab, "#par") == "Best 2 · Par 2" and text(tab, "#hike-total") == "2 of 12 stars"
}

test "a strike can earn a third star in the wild, where nothing is saved" {
  set_time_limit(120s)
  tab = open_tab("/?wild=8")
  play(tab, "C11,9 A3,1")
  expect tab.count(css(".award .earned")) == 2
  strike(tab, 1)
  expect text(tab, "#status") == "Supper is served! That took 1 move, right on par."
  expect tab.count(css(".award .earned")) == 3
  expect text(tab, "#par") == "Par 1" and text(tab, "#total") == "0 of 36 stars"
  expect tab.stored(:local, "logbook") is none and tab.stored(:local, "hikes") is none
}

test "a win that the list only passes through isn't one" {
  set_time_limit(120s)
  tab = open_tab("/?hike=7&leg=1")
  play(tab, "B9,7 A6,1 C1,8 A6,3")
  strike(tab, 1)
  expect_moves(tab, "A6,1 C1,8 A6,3")
  expect tab.count(css(".award")) == 0 and text(tab, "#par") == "Par 2"
  strike(tab, 3)
  expect text(tab, "#par") == "Best 2 · Par 2"
}

test "a move that's left going nowhere goes in the same step" {
  set_time_limit(120s)
  tab = open_tab("/?site=3")
  play(tab, "D3,8 C9,7 D2,8")
  strike(tab, 1)
  expect_moves(tab, "C9,7")
  tab.click("Undo")
  expect_moves(tab, "D3,8 C9,7 D2,8")
  strike(tab, 3)
  expect_moves(tab, "D3,8 C9,7")
  expect is_peg_in(tab, "D", "3,8")
}

// Leaves a held peg, a refusal or a hint at the third campsite, and gives the way to see it.
fn leave_remark(tab: BrowserTab) -> Text {
  remark = each(".peg[aria-pressed=true]", ".overstrained", ".hint")
  match remark {
    ".overstrained" => play(tab, "D11,9")
    ".hint" => tab.click("Hint")
    else => click_hole(tab, "2,8")
  }

  expect tab.count(css(remark)) > 0
  css(remark)
}

test "a strike puts back a held peg, and clears a refusal or a hint" {
  set_time_limit(120s)
  tab = open_tab("/?site=3")
  play(tab, "C9,7 A3,1")
  remark = leave_remark(tab)
  strike(tab, 2)
  expect tab.count(remark) == 0 and text(tab, "#status").starts_with("Drag a peg")
}

test "a strike that would overstrain a rope changes nothing but the status line" {
  set_time_limit(120s)
  tab = open_tab("/?site=3")
  tab.set_reduced_motion(true)
  play(tab, "C9,7 A1,2 B10,3")
  tab.click("Undo")
  remark = leave_remark(tab)
  (status, screen, marks) = (text(tab, "#status"), tab.screen(), tab.count(remark))
  strike(tab, 1)
  reason = "Move 1 must stay, or move 2 would overstrain the rope from peg A to the sun knot."
  expect tab.screen() == screen.replace(status, reason) and text(tab, ".refused #status") == reason
  expect tab.count(remark) == marks and tab.is_focused("Strike out move 1")
  tab.click("Redo")
  expect_moves(tab, "C9,7 A1,2 B10,3")
  expect text(tab, "#status").starts_with("Drag a peg")
}

test "the reason for a refused strike gives way to whatever the player does next" {
  set_time_limit(120s)
  (keys, opening) = each(("right", "Not there."), ("enter", "Refused."), ("h", "The camper"))
  tab = open_tab("/?site=3")
  play(tab, "C9,7 A1,2")
  tab.focus(css("#peg-3"))
  press_keys(tab, "right right right right right right right right down")
  strike(tab, 1)
  expect text(tab, "#status").starts_with("Move 1 must stay")
  tab.press_in(css("#peg-3"), keys)
  expect text(tab, "#status").starts_with(opening)
}

test "par can't be beaten by striking out the move that let two pegs trade places" {
  set_time_limit(120s)
  tab = open_tab("/?site=8")
  play(tab, "A7,6 B11,2 A1,3")
  strike(tab, 1)
  expect text(tab, "#status") == "Move 1 must stay, or move 2 would land on peg A."
  expect_moves(tab, "A7,6 B11,2 A1,3")
  expect text(tab, "#par") == "Best 3 · Par 3" and tab.is_visible("Next site")
}

test "by keyboard, a strike withdraws the offer of a hint, and the focus stays near" {
  set_time_limit(120s)
  tab = open_tab("/?hike=7&leg=2")
  tab_to(tab, css("#peg-0"))
  press_keys(tab, "left left up enter tab tab down down enter h")
  expect_moves(tab, "A5,2 C2,8")
  expect_warning(tab)
  wait(1s)
  tab_to(tab, "Strike out move 2")
  tab.press("enter")
  expect is_peg_in(tab, "C", "2,6") and tab.is_focused("Strike out move 1")
  tab.press("h")
  expect_warning(tab)
  tab.press("space")
  expect_moves(tab, "")
  expect is_peg_in(tab, "A", "7,3") and tab.is_focused("Undo")
}

test "holding Enter strikes out one move, even if that takes the focus to Undo" {
  set_time_limit(120s)
  (keys, left) = each(("right enter up enter", "D3,7"), ("right enter", ""))
  tab = open_tab("/?site=3")
  tab.focus(css("#peg-3"))
  press_keys(tab, keys)
  tab_to(tab, "Strike out move 1")
  tab.key_down("enter")
  tab.key_repeat("enter")
  tab.key_up("enter")
  expect_moves(tab, left)
}

test "the list keeps the focus when a shortcut takes its move away" {
  tab = open_tab("/?site=3")
  tab.focus(css("#peg-3"))
  press_keys(tab, "right enter")
  tab_to(tab, "Strike out move 1")
  tab.press("ctrl+z")
  expect tab.is_focused(css("#move-list"))
}

test "on a phone, a tap strikes, and a refusal after a win shifts nothing" {
  set_time_limit(120s)
  (width, height) = each((390, 844), (844, 390))
  tab = open_blank_tab()
  tab.add_touch_screen()
  tab.resize(width, height)
  tab.visit("/?site=3")
  tab.focus(css("#peg-2"))
  press_keys(tab, "left enter up up enter")
  tab.focus(css("#peg-0"))
  press_keys(tab, "left left left up enter")
  tab.tap("Strike out move 1")
  expect text(tab, "#status") == "Supper is served! That took 2 moves, right on par."
  before = fixtures(tab)
  tab.tap("Strike out move 1")
  expect text(tab, "#status").starts_with("Move 1 must stay") and fixtures(tab) == before
}

test "a long reason fits beside the stars on a phone, without the status line growing" {
  set_time_limit(120s)
  tab = open_tab("/?site=12")
  tab.set_reduced_motion(true)
  play(tab, "A4,2 C10,6 D7,9 B9,1 E5,9")
  for (width, height) in [(390, 844), (360, 740), (844, 390), (667, 375)] {
    tab.resize(width, height)
    tab.click("Undo")
    tab.click("Redo")
    before = tab.bounding_box(css(".banner")).height
    strike(tab, 1)
    expect text(tab, "#status")
      == "Move 1 must stay, or move 2 would overstrain the rope from the moon knot to the heart knot."
    expect tab.bounding_box(css(".banner")).height == before
  }
}
