// The cut of the canopy's cloth. It follows the knots that it hangs from, and pulls on nothing.
import ./point { Point, average }

pub data Stripe { path: Text, is_colored: Bool, shade: F64 }

// Points along the cloth's edge, which curves inward between each corner and the next.
pub fn outline(corners: [Point]) -> List<Point> {
  peak = average(corners)
  steps = if corners.size <= 4 { 6 } else { 4 }
  var points = List<Point>()
  for i, corner in corners {
    next = corners[(i + 1) % corners.size]
    sag = corner.toward(next, 0.5).toward(peak, 0.9 / F64(corners.size))
    for step in 0..steps {
      share = F64(step) / F64(steps)
      points.push(corner.toward(sag, share).toward(sag.toward(next, share), share))
    }
  }

  points
}

// Wedges from the peak to the edge. The sun is low in the northwest, so a wedge's `shade` runs from
// 0 on that side to 1 on the other.
pub fn stripes(edge: [Point], peak: Point) -> List<Stripe> {
  List.filled_by(edge.size, i => {
    next = edge[(i + 1) % edge.size]
    slope = edge[i].toward(next, 0.5).minus(peak)
    shade = 0.5 + (0.4 * slope.x + 0.3 * slope.y) / max(slope.length(), 1.0)
    Stripe { path: polygon([peak, edge[i], next]), is_colored: i % 2 == 0, shade }
  })
}

pub fn polygon(points: [Point]) -> Text { "M{points.map(point => point.svg()).join(" L")} Z" }

test "the cloth passes through its corners, and curves inward between them" {
  corners = [Point(0.0, 0.0), Point(80.0, 0.0), Point(80.0, 80.0), Point(0.0, 80.0)]
  edge = outline(corners)
  expect corners.all(corner => edge.has(corner))
  expect edge[3].svg() == "40.0 4.5"
}

test "cloth that's gathered to a point can still be drawn" {
  expect stripes(outline([Point {}, Point {}, Point {}]), Point {})
    .all(stripe => stripe.shade == 0.5)
}
