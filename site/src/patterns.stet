// The ways that the camper ties a canopy. Here pegs and knots are each counted from 0.
import ./balance { Rope }
import ./web { Web }

pub data Pattern {
  pegs: Size,
  knots: Size,
  guys: List<(Size, Size)>,   // A guy ties a peg to a knot.
  lines: List<(Size, Size)>,  // A line ties two knots.
  hem: List<Size>,            // The cloth hangs from the first knots, which this lists clockwise.
}

// The limits are in tenths of a pace.
pub fn Pattern.tie(self, guy_limit: Size, line_limit: Size) -> Web? {
  guys = @guys.map(((peg, knot)) => Rope { from: peg, to: @pegs + knot, limit: guy_limit })
  lines = @lines.map(((a, b)) => Rope { from: @pegs + a, to: @pegs + b, limit: line_limit })
  Web.tie(@pegs, @pegs + @knots, guys + lines)
}

// The web's numbers for these knots.
pub fn Pattern.points(self, knots: [Size]) -> List<Size> { knots.map(knot => @pegs + knot) }

pub const tripod = Pattern {
  pegs: 3,
  knots: 4,
  guys: [(0, 0), (1, 1), (2, 2)],
  lines: [(0, 3), (1, 3), (2, 3)],
  hem: [0, 1, 2],
}

pub const cross = Pattern {
  pegs: 4,
  knots: 5,
  guys: [(0, 0), (1, 1), (2, 2), (3, 3)],
  lines: [(0, 4), (1, 4), (2, 4), (3, 4)],
  hem: [0, 1, 2, 3],
}

pub const kite = Pattern { ..cross, guys: cross.guys + [(1, 0), (2, 1), (3, 2), (0, 3)] }

pub const square = Pattern { ..cross, knots: 4, lines: [(0, 1), (1, 2), (2, 3), (3, 0)] }

pub const ridge = Pattern { ..cross, knots: 6, lines: [(0, 4), (3, 4), (1, 5), (2, 5), (4, 5)] }

pub const sail = Pattern {
  ..cross,
  knots: 8,
  lines: [(0, 4), (4, 1), (1, 5), (5, 2), (2, 6), (6, 3), (3, 7), (7, 0)],
  hem: [0, 4, 1, 5, 2, 6, 3, 7],
}

pub const pentagon = Pattern {
  pegs: 5,
  knots: 5,
  guys: [(0, 0), (1, 1), (2, 2), (3, 3), (4, 4)],
  lines: [(0, 1), (1, 2), (2, 3), (3, 4), (4, 0)],
  hem: [0, 1, 2, 3, 4],
}

pub const hexagon = Pattern {
  pegs: 6,
  knots: 6,
  guys: [(0, 0), (1, 1), (2, 2), (3, 3), (4, 4), (5, 5)],
  lines: [(0, 1), (1, 2), (2, 3), (3, 4), (4, 5), (5, 0)],
  hem: [0, 1, 2, 3, 4, 5],
}
