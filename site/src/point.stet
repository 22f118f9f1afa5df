// Positions in the drawing. These are rounded, so no rule is ever decided by them.
import ./field { Column, Hole, Row, columns, rows }
import ./shape { Shape }

// The distance between holes. There's a verge as wide as this all round the field.
pub const pace = 60.0
pub const board_width = F64(columns + 1) * pace
pub const board_height = F64(rows + 1) * pace

pub data Point { x: F64 = 0.0, y: F64 = 0.0 }

pub fn Point.new(x: F64, y: F64) -> Point { Point { x, y } }
pub fn Point.plus(self, other: Point) -> Point { Point(@x + other.x, @y + other.y) }
pub fn Point.minus(self, other: Point) -> Point { Point(@x - other.x, @y - other.y) }
pub fn Point.times(self, factor: F64) -> Point { Point(@x * factor, @y * factor) }
pub fn Point.length(self) -> F64 { @x.hypot(@y) }
pub fn Point.distance(self, other: Point) -> F64 { @minus(other).length() }

pub fn Point.toward(self, other: Point, share: F64) -> Point {
  @plus(other.minus(self).times(share))
}

// As it's written in an SVG path or transform.
pub fn Point.svg(self) -> Text { "{@x.to_fixed(1)} {@y.to_fixed(1)}" }

pub fn average(points: [Point]) -> Point {
  var total = Point {}
  for point in points { total = total.plus(point) }
  total.times(1.0 / F64(points.size))
}

pub fn point_of(hole: Hole) -> Point { Point(F64(hole.x + 1), F64(hole.y + 1)).times(pace) }

pub fn points_of(shape: Shape) -> List<Point> {
  units = F64(10 * shape.tenth)
  List.filled_by(shape.xs.size, i => {
    Point(F64(shape.xs[i]) / units + 1.0, F64(shape.ys[i]) / units + 1.0).times(pace)
  })
}

// Gives none for a point that's off the field.
pub fn Point.nearest_hole(self) -> Hole? {
  x = try (@x / pace - 1.0).round().to_int()
  y = try (@y / pace - 1.0).round().to_int()
  Hole(try Column.of(x), try Row.of(y))
}

test "a hole is the nearest to its own point" (hole: Hole) {
  expect point_of(hole).plus(Point(29.0, -29.0)).nearest_hole() == hole
}

expect Point(20.0, 300.0).nearest_hole() is none
