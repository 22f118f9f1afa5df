// A slow model of the rules, in floating point. It reads a campsite as it's written down, and calls
// none of the code that it checks.
import ./balance { Rope }
import ./campsite { Campsite }
import ./field { Hole, Move }

// In paces.
pub type Spot = (F64, F64)

// Far more than the model's error. A length that's exactly on a limit has to count as within it.
pub const slack = 1e-9

pub fn gap(a: Spot, b: Spot) -> F64 { (a.0 - b.0).hypot(a.1 - b.1) }

pub fn ropes_at(site: Campsite) -> List<Rope> {
  first_knot = site.pegs.size
  var ropes = List<Rope>()
  for (peg, knot) in site.pattern.guys {
    ropes.push(Rope { from: peg, to: first_knot + knot, limit: site.guy_limit })
  }

  for (a, b) in site.pattern.lines {
    ropes.push(Rope { from: first_knot + a, to: first_knot + b, limit: site.line_limit })
  }

  ropes
}

// Puts each knot at its average over and over until nothing moves. The pegs come first.
pub fn relaxed(site: Campsite, pegs: [Hole]) -> List<Spot> {
  ropes = ropes_at(site)
  var points = pegs.map(hole => (F64(hole.x), F64(hole.y)))
  points.grow_by(site.pattern.knots, (0.0, 0.0))
  for _ in 0..120 {
    for knot in pegs.size..points.size {
      var x = 0.0, y = 0.0, count = 0.0
      for rope in ropes {
        if rope.from != knot and rope.to != knot { continue }
        x += points[rope.from + rope.to - knot].0
        y += points[rope.from + rope.to - knot].1
        count += 1.0
      }

      points[knot] = (x / count + F64(site.wind.x) / 10.0, y / count + F64(site.wind.y) / 10.0)
    }
  }

  points
}

pub fn strained(site: Campsite, pegs: [Hole]) -> List<Rope> {
  points = relaxed(site, pegs)
  ropes_at(site)
    .filter(rope => gap(points[rope.from], points[rope.to]) > F64(rope.limit) / 10.0 + slack)
}

pub fn is_allowed(site: Campsite, pegs: [Hole]) -> Bool {
  Set.of(pegs).size == pegs.size and strained(site, pegs).is_empty()
}

pub fn moved(pegs: [Hole], moves: [Move]) -> List<Hole> {
  var layout = pegs.list()
  for move in moves { layout[move.peg] = move.to }
  layout
}

pub fn marked_knots(site: Campsite, pegs: [Hole]) -> List<Spot> {
  points = relaxed(site, pegs)
  site.marked.map(knot => points[pegs.size + knot])
}

pub fn poles(site: Campsite) -> List<Spot> { marked_knots(site, moved(site.pegs, site.plan)) }

// How far each marked knot is from its pole.
pub fn misses(site: Campsite, pegs: [Hole]) -> List<F64> {
  (knots, goal) = (marked_knots(site, pegs), poles(site))
  List.filled_by(knots.size, i => gap(knots[i], goal[i]))
}

pub fn is_solved(site: Campsite, pegs: [Hole]) -> Bool {
  misses(site, pegs).all(miss => miss <= 0.2 + slack)
}

// The moves that are left once one is struck out, less any that then goes nowhere.
pub fn left_after_strike(site: Campsite, moves: [Move], struck: Int) -> List<Move> {
  var left = List<Move>()
  for at, move in moves {
    hole = left.last_where(earlier => earlier.peg == move.peg)?.to else site.pegs[move.peg]
    if at != struck and move.to != hole { left.push(move) }
  }

  left
}

// The first move that couldn't be made if the one at `struck` never had been.
pub fn first_blocked(site: Campsite, moves: [Move], struck: Int) -> Int? {
  for at in struck + 1..moves.size {
    if not is_allowed(site, moved(site.pegs, moves[..struck] + moves[struck + 1..=at])) {
      return at
    }
  }

  none
}
