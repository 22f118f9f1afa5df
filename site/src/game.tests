// Plays the page at random, and after each step compares the board and gauges with the slow model.
import random { Rng }
import test_tabs { BrowserTab, css, open_tab }
import ./field { Hole, all_holes }
import ./leg { Leg }
import ./model { Spot }
import ./player { carry, is_peg_in, listed, on_page, text }
import ./words { letter }

// `selector` picks a kind of element, and `inner` something inside the one at this index.
fn nth(selector: Str, index: Int, inner: Str = "") -> Text {
  ":nth-child({index + 1} of {selector}) {inner}"
}

// The spots that an attribute names, such as "translate(120.0 60.0)" or "M60.0 60.0 L90.0 75.0".
fn spots(tab: BrowserTab, selector: Str, attribute: Str) -> List<Spot> {
  value = tab.attribute(css(selector), attribute) else panic("it's drawn")
  numbers = value.replace("translate(", "").replace(")", "").replace("M", "").replace("L", "")
  paces =
    numbers.split(' ').list().map(word => (word.to_float() else panic("a number")) / 60.0 - 1.0)
  List.filled_by(paces.size / 2, i => (paces[2 * i], paces[2 * i + 1]))
}

// The drawing is rounded to a 600th of a pace.
fn are_same(drawn: [Spot], wanted: [Spot]) -> Bool {
  if drawn.size != wanted.size { return false }
  gaps = List.filled_by(drawn.size, i => model.gap(drawn[i], wanted[i]))
  gaps.all(gap => gap < 1.0 / 600.0)
}

fn tenths_up(paces: F64) -> F64 { ((paces - model.slack) * 10.0).ceil().abs() }

fn expect_shape(tab: BrowserTab, site: Campsite, pegs: [Hole]) {
  points = model.relaxed(site, pegs)
  for i, rope in model.ropes_at(site) {
    ends = spots(tab, nth(".rope", i, inner: ".cord"), "d")
    expect are_same(ends, [points[rope.from], points[rope.to]])
  }

  for i, knot in model.marked_knots(site, pegs) {
    expect are_same(spots(tab, nth(".marked-knot", i), "transform"), [knot])
  }
}

fn expect_gauges(tab: BrowserTab, site: Campsite, pegs: [Hole]) {
  misses = model.misses(site, pegs).map(miss => tenths_up(miss))
  expect tab.texts(css(".pole-gauge dd")) == misses.map(miss => {
    if miss <= 2.0 { "over its pole" } else { "{(miss / 10.0).to_fixed(1)} paces off" }
  })

  expect tab.count(css(".pole.covered")) == misses.count(miss => miss <= 2.0)

  points = model.relaxed(site, pegs)
  readings = model.ropes_at(site)
    .map(rope => (tenths_up(model.gap(points[rope.from], points[rope.to])), F64(rope.limit)))
  (length, limit) = readings.min_by(reading => (reading.1 - reading.0).to_int_clamped(-999, 999))
    else panic("there are ropes")
  expect text(tab, "#tightest dd")
    == "{(length / 10.0).to_fixed(1)} of {(limit / 10.0).to_fixed(1)} paces"
  expect tab.count(css("#tightest .past")) == if length > limit { 1 } else { 0 }
}

// Just the ropes that this layout would overstrain are marked.
fn expect_marks(tab: BrowserTab, site: Campsite, pegs: [Hole]) {
  strained = if Set.of(pegs).size < pegs.size { [] } else { model.strained(site, pegs) }
  expect tab.count(css(".overstrained .warning-sign")) == strained.size
  for i, rope in model.ropes_at(site) {
    if strained.has(rope) {
      expect tab.count(css(nth(".rope", i, inner: ".warning-sign"))) == 1
    }
  }
}

data Position { pegs: List<Hole>, moves: List<Move> = [] }

fn expect_position(tab: BrowserTab, site: Campsite, position: Position) {
  for peg, hole in position.pegs { expect is_peg_in(tab, letter(peg), on_page(hole)) }
  expect text(tab, "#moves") == "{position.moves.size}"
  expect listed(tab) == position.moves.map(move => "{letter(move.peg)}{on_page(move.to)}").join(" ")
  expect_shape(tab, site, position.pegs)
  expect_gauges(tab, site, position.pegs)
  expect (tab.count(css(".award")) == 1) == model.is_solved(site, position.pegs)
}

// Drags a peg to a hole that the model allows, or to one that it doesn't, and gives the move.
fn drag_at_random(
  tab: BrowserTab,
  site: Campsite,
  pegs: [Hole],
  is_allowed: Bool,
  edit rng: Rng,
) -> Move {
  peg = rng.below(pegs.size)
  others = all_holes.filter(to => to != pegs[peg])
  open = others.filter(to => model.is_allowed(site, model.moved(pegs, [Move { peg, to }])))
  to = rng.choice(others.filter(to => open.has(to) == is_allowed)) else panic("there's such a hole")
  layout = model.moved(pegs, [Move { peg, to }])

  carry(tab, on_page(pegs[peg]), on_page(to))
  lit = open.map(
    hole => ".open-hole[transform='translate({60 * hole.x + 60}.0 {60 * hole.y + 60}.0)']"
  )
  expect tab.count(css(".open-hole")) == open.size and tab.count(css(lit.join(","))) == open.size
  expect_shape(tab, site, layout)
  expect_gauges(tab, site, layout)
  expect_marks(tab, site, layout)

  tab.pointer_up()
  expect text(tab, "#status").starts_with("Refused.") == not is_allowed
  expect_marks(tab, site, layout)
  Move { peg, to }
}

test "the page agrees with the model through moves, refusals, strikes, undo and restart"
    with test_tabs {
  set_time_limit(120s)
  (place, seed) =
    each((Stop.trail(4), 4), (:trail(9), 9), (:trail(12), 12), (:wild(7), 7), (:hike(Leg(7, 4)), 7))
  site = place.campsite()
  var rng = random.new(seed)
  tab = open_tab("/{place.address()}")
  tab.set_reduced_motion(true)
  for i, pole in model.poles(site) {
    expect are_same(spots(tab, nth(".pole", i), "transform"), [pole])
  }

  var positions: List<Position> = [Position { pegs: site.pegs }], at = 0
  steps = "move refuse move undo refuse redo restart undo undo move refuse "
    + "move strike undo redo undo strike strike"
  for step in steps.split(' ') {
    now = copy positions[at]
    var is_refused = step == "refuse"
    match step {
      "move" => {
        moves = now.moves + [drag_at_random(tab, site, now.pegs, true, edit rng)]
        positions = positions[..=at] + [Position { pegs: model.moved(site.pegs, moves), moves }]
      }
      "strike" => {
        struck = rng.below(now.moves.size)
        tab.click("Strike out move {struck + 1}")
        is_refused = model.first_blocked(site, now.moves, struck) is not none
        expect text(tab, "#status").starts_with("Move {struck + 1} must stay") == is_refused
        if not is_refused {
          moves = model.left_after_strike(site, now.moves, struck)
          positions = positions[..=at] + [Position { pegs: model.moved(site.pegs, moves), moves }]
        }
      }
      "refuse" => _ = drag_at_random(tab, site, now.pegs, false, edit rng)
      "restart" => {
        tab.click("Restart")
        positions = positions[..=at] + [Position { pegs: site.pegs }]
      }
      "undo" => tab.click("Undo")
      else => tab.click("Redo")
    }

    at += if is_refused { 0 } else if step == "undo" { -1 } else { 1 }

    expect_position(tab, site, positions[at])
    expect tab.is_disabled("Undo") == (at == 0)
      and tab.is_disabled("Redo") == (at == positions.size - 1)
    if step != "refuse" { expect tab.count(css(".overstrained")) == 0 }
  }
}
