// The ways that the camper ties a canopy. Here pegs and knots are each counted from 0.
import ./balance { Rope }
import ./web { Web, is_solved_rightly, is_well_tied }

pub data Pattern {
  pegs: Size,
  knots: Size,
  guys: List<(Size, Size)>,   // A guy ties a peg to a knot.
  lines: List<(Size, Size)>,  // A line ties two knots.
  hem: List<Size>,            // The cloth hangs from the first knots, which this lists clockwise.
} where guys.all(guy => guy.0 < pegs)  // Otherwise that guy would be tied to a knot.

// The web has the pattern's pegs and knots, and just its guys and then its lines, at these limits.
pub spec fn is_tied_as(web: Web, pattern: Pattern, guy_limit: Size, line_limit: Size) -> Bool {
  web.peg_count == pattern.pegs
    and web.ties.size == pattern.pegs + pattern.knots
    and are_ropes_of(web.ropes, pattern, guy_limit, line_limit)
}

spec fn are_ropes_of(ropes: [Rope], pattern: Pattern, guy_limit: Size, line_limit: Size) -> Bool {
  ropes.size == pattern.guys.size + pattern.lines.size
    and (every i, guy in pattern.guys {
      ropes[i].from == guy.0 and ropes[i].to == pattern.pegs + guy.1 and ropes[i].limit == guy_limit
    })
    and every i, line in pattern.lines {
      rope = ropes[pattern.guys.size + i]
      rope.from == pattern.pegs + line.0
        and rope.to == pattern.pegs + line.1
        and rope.limit == line_limit
    }
}

// The limits are in tenths of a pace.
pub fn Pattern.tie(self, guy_limit: Size, line_limit: Size) -> Web? {
  claim if result is some(web) { is_tied_as(web, self, guy_limit, line_limit) }

  // A pattern is refused only where its ropes would be.
  claim every ropes: List<Rope>, points: Size {
    if are_ropes_of(ropes, self, guy_limit, line_limit) and points == @pegs + @knots {
      (result is not none)
        == (is_well_tied(@pegs, points, ropes) and is_solved_rightly(@pegs, points, ropes))
    }
  }

  guys = @guys.map(((peg, knot)) => Rope { from: peg, to: @pegs + knot, limit: guy_limit })
  lines = @lines.map(((a, b)) => Rope { from: @pegs + a, to: @pegs + b, limit: line_limit })
  Web.tie(@pegs, @pegs + @knots, guys + lines)
}

// The web's numbers for these knots.
pub fn Pattern.points(self, knots: [Size]) -> List<Size> {
  claim result.size == knots.size and every i, knot in knots { result[i] == @pegs + knot }

  knots.map(knot => @pegs + knot)
}

pub const tripod = Pattern {
  pegs: 3,
  knots: 4,
  guys: [(0, 0), (1, 1), (2, 2)],
  lines: [(0, 3), (1, 3), (2, 3)],
  hem: [0, 1, 2],
}

pub const cross = Pattern {
  pegs: 4,
  knots: 5,
  guys: [(0, 0), (1, 1), (2, 2), (3, 3)],
  lines: [(0, 4), (1, 4), (2, 4), (3, 4)],
  hem: [0, 1, 2, 3],
}

pub const kite = Pattern { ..cross, guys: cross.guys + [(1, 0), (2, 1), (3, 2), (0, 3)] }

pub const square = Pattern { ..cross, knots: 4, lines: [(0, 1), (1, 2), (2, 3), (3, 0)] }

pub const ridge = Pattern { ..cross, knots: 6, lines: [(0, 4), (3, 4), (1, 5), (2, 5), (4, 5)] }

pub const sail = Pattern {
  ..cross,
  knots: 8,
  lines: [(0, 4), (4, 1), (1, 5), (5, 2), (2, 6), (6, 3), (3, 7), (7, 0)],
  hem: [0, 4, 1, 5, 2, 6, 3, 7],
}

pub const pentagon = Pattern {
  pegs: 5,
  knots: 5,
  guys: [(0, 0), (1, 1), (2, 2), (3, 3), (4, 4)],
  lines: [(0, 1), (1, 2), (2, 3), (3, 4), (4, 0)],
  hem: [0, 1, 2, 3, 4],
}

pub const hexagon = Pattern {
  pegs: 6,
  knots: 6,
  guys: [(0, 0), (1, 1), (2, 2), (3, 3), (4, 4), (5, 5)],
  lines: [(0, 1), (1, 2), (2, 3), (3, 4), (4, 5), (5, 0)],
  hem: [0, 1, 2, 3, 4, 5],
}
