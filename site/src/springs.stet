// How the drawing gets from one balance to the next. Each knot is pulled by its ropes, so a tug is
// seen to travel through the web. It always ends on the exact shape that the rules gave.
import ./point { Point, average }
import ./web { Web }

const peg_stiffness = 1400.0
const peg_damping = 62.0
const knot_stiffness = 900.0
const knot_damping = 13.0

// A longer step than this, in seconds, could make the springs fly apart.
const longest_step = 0.004

pub type Springs { pub readonly points: List<Point>, speeds: List<Point> }

pub fn Springs.at_rest(points: [Point]) -> Springs {
  Springs { points, speeds: List.filled(points.size, Point {}) }
}

pub fn Springs.advance(edit self, web: Web, balance: [Point], seconds: F64) {
  var left = seconds
  while left > 0.0 {
    @step(web, balance, min(left, longest_step))
    left -= longest_step
  }

  for i, point in @points {
    if point.distance(balance[i]) > 0.2 or @speeds[i].length() > 2.0 { return }
  }

  self = Springs.at_rest(balance)
}

fn Springs.step(edit self, web: Web, balance: [Point], seconds: F64) {
  offsets = List.filled_by(balance.size, i => @points[i].minus(balance[i]))
  for i, offset in offsets {
    force = if i < web.peg_count {
      offset.times(-peg_stiffness).minus(@speeds[i].times(peg_damping))
    } else {
      pull = average(web.ties[i].map(other => offsets[other])).minus(offset)
      pull.times(knot_stiffness).minus(@speeds[i].times(knot_damping))
    }

    @speeds[i] = @speeds[i].plus(force.times(seconds))
    @points[i] = @points[i].plus(@speeds[i].times(seconds))
  }
}
