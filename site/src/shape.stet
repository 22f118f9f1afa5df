// The exact position of every peg and knot, and the distances that the rules ask about.
import ./balance { Rope, place }

// Positions are fractions that share a denominator: `tenth` units make a tenth of a pace.
pub data Shape { xs: List<Int>, ys: List<Int>, tenth: Int }

pub spec fn is_too_long(shape: Shape, rope: Rope) -> Bool {
  east = place(shape.xs, rope.to) - place(shape.xs, rope.from)
  south = place(shape.ys, rope.to) - place(shape.ys, rope.from)
  east * east + south * south > (rope.limit * shape.tenth) * (rope.limit * shape.tenth)
}

// A rope may be stretched to exactly its limit.
pub fn Shape.overstrains(self, rope: Rope) -> Bool {
  claim result == is_too_long(self, rope)

  not is_within(@xs[rope.to] - @xs[rope.from], @ys[rope.to] - @ys[rope.from], rope.limit * @tenth)
}

pub spec fn is_close(shape: Shape, other: Shape, point: Int, tenths: Size) -> Bool {
  east = place(shape.xs, point) - place(other.xs, point)
  south = place(shape.ys, point) - place(other.ys, point)
  east * east + south * south <= (tenths * shape.tenth) * (tenths * shape.tenth)
}

// Whether a point is within so many tenths of a pace of where another shape of the same web has it.
pub fn Shape.is_close_to(self, other: Shape, point: Int, tenths: Size) -> Bool {
  claim result == is_close(self, other, point, tenths)

  is_within(@xs[point] - other.xs[point], @ys[point] - other.ys[point], tenths * @tenth)
}

// Lengths are in tenths of a pace, rounded up, so one that's past a limit never reads as within it.
pub fn Shape.length(self, rope: Rope) -> Int {
  claim is_rounded_up(result, @xs[rope.to] - @xs[rope.from], @ys[rope.to] - @ys[rope.from], @tenth)
  claim (result > rope.limit) == is_too_long(self, rope)

  @tenths_across(@xs[rope.to] - @xs[rope.from], @ys[rope.to] - @ys[rope.from])
}

pub fn Shape.distance(self, other: Shape, point: Int) -> Int {
  claim is_rounded_up(result, @xs[point] - other.xs[point], @ys[point] - other.ys[point], @tenth)
  claim every tenths: Size { (result <= tenths) == is_close(self, other, point, tenths) }

  @tenths_across(@xs[point] - other.xs[point], @ys[point] - other.ys[point])
}

// The rope that has the least to spare.
pub fn Shape.tightest(self, ropes: [Rope]) -> Rope? {
  claim (result is none) == ropes.is_empty()
  claim if result is some(worst) {
    ropes.has(worst)
      and every rope in ropes { worst.limit - @length(worst) <= rope.limit - @length(rope) }
  }

  // So the gauge never shows a rope that holds while another is overstrained.
  claim if result is some(worst) {
    is_too_long(self, worst) == any rope in ropes { is_too_long(self, rope) }
  }

  ropes.min_by(rope => rope.limit - @length(rope))
}

// `tenths` is the least whole number of tenths that reaches so far east and south.
pub spec fn is_rounded_up(tenths: Int, east: Int, south: Int, tenth: Int) -> Bool {
  square = east * east + south * south
  tenths >= 0
    and square <= (tenths * tenth) * (tenths * tenth)
    and (tenths == 0 or square > ((tenths - 1) * tenth) * ((tenths - 1) * tenth))
}

fn Shape.tenths_across(self, east: Int, south: Int) -> Int {
  claim is_rounded_up(result, east, south, @tenth)
  claim every limit: Size {
    (result <= limit) == (east * east + south * south <= (limit * @tenth) * (limit * @tenth))
  }

  var tenths = 0
  while not is_within(east, south, tenths * @tenth) { tenths += 1 }
  tenths
}

fn is_within(east: Int, south: Int, reach: Int) -> Bool {
  east * east + south * south <= reach * reach
}

expect is_within(3, -4, 5) and not is_within(30, 41, 50)
