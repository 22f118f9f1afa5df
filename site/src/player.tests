// Helpers for the page tests.
//
// A page test names a hole as the page does. "9,7" is column 9, row 7, counting from 1, and is
// drawn at 60 times those numbers. "C9,7" is a move of peg C to that hole.
import test_tabs { BrowserTab, css, wait }
import ./campsite { Campsite }
import ./field { Hole, Move, all_holes }
import ./model

// The rules' own Hole counts from 0, so one from a campsite or the model goes through this.
pub fn on_page(hole: Hole) -> Text { "{hole.x + 1},{hole.y + 1}" }

pub fn point_at(tab: BrowserTab, hole: Str) {
  (column, row) = column_and_row(hole)
  tab.point_at(css("#board"), F64(60 * column), F64(60 * row))
}

pub fn click_hole(tab: BrowserTab, hole: Str) {
  point_at(tab, hole)
  tab.pointer_down()
  tab.pointer_up()
}

// Drags a peg, and doesn't let go.
pub fn carry(tab: BrowserTab, from: Str, to: Str) {
  point_at(tab, from)
  tab.pointer_down()
  point_at(tab, to)
}

pub fn drag(tab: BrowserTab, from: Str, to: Str) {
  carry(tab, from, to)
  tab.pointer_up()
}

pub fn play_plan(tab: BrowserTab, site: Campsite) {
  var pegs = copy site.pegs
  for move in site.plan {
    drag(tab, on_page(pegs[move.peg]), on_page(move.to))
    pegs[move.peg] = move.to
  }
}

// Wins in so many moves, by walking the plan's first peg about before it goes where the plan says.
pub fn win_in(tab: BrowserTab, site: Campsite, moves: Int) {
  first = site.plan[0]
  detours = all_holes.map(to => Move { ..first, to }).filter(move => {
    pegs = model.moved(site.pegs, [move])
    move != first
      and pegs != site.pegs
      and model.is_allowed(site, pegs)
      and not model.is_solved(site, pegs)
  })

  play_plan(tab, Campsite { ..site, plan: detours[..moves - site.plan.size] + site.plan })
}

// Makes moves such as "A6,1 B9,2", by dragging each peg from wherever it is.
pub fn play(tab: BrowserTab, moves: Str) {
  for move in moves.split(' ') { play_move(tab, move) }
}

// The move may also be in words, as in "A to column 6, row 1."
pub fn play_move(tab: BrowserTab, move: Str) {
  label = tab.name_of(css("[aria-label^='Peg {move[..1]},']"))
  drag(tab, label, move[1..])
}

// Reads "6,1", or words such as "Peg A, column 6, row 1".
fn column_and_row(hole: Str) -> (Int, Int) {
  numbers = hole.replace(",", " ").replace(".", "").words().list().filter_map(word => word.to_int())
  (numbers[0], numbers[1])
}

pub fn press_keys(tab: BrowserTab, keys: Str) {
  for key in keys.split(' ') { tab.press(key) }
}

// Presses Tab until the target has the focus.
pub fn tab_to(tab: BrowserTab, target: Str) {
  for _ in 0..60 {
    if tab.is_focused(target) { return }
    tab.press("tab")
  }

  panic("Tab never gets there")
}

pub fn text(tab: BrowserTab, selector: Str) -> Text { tab.texts(css(selector)).join(" | ") }

// The list of moves as it's drawn, in the form that `play` takes.
pub fn listed(tab: BrowserTab) -> Text {
  tab.texts(css("#move-list .short")).map(move => move.replace(" ", "")).join(" ")
}

pub fn is_peg_in(tab: BrowserTab, letter: Str, hole: Str) -> Bool {
  (column, row) = column_and_row(hole)
  tab.count(css("[aria-label='Peg {letter}, column {column}, row {row}']")) == 1
}

// Where something is drawn, once the ropes have had time to settle.
pub fn resting_place(tab: BrowserTab, selector: Str) -> Text {
  wait(3s)
  (tab.attribute(css(selector), "transform") else "").replace("translate", "")
}
