// While a peg is held, a label by each marked knot says how much of the way it will follow.
import ./game
import ./marks { Mark }
import ./pegs { letter_reach }
import ./point { Point, board_height, board_width, points_of }
import ./rigging { footing_radius, knot_radius }
import ./tags { Tag }

// From a label's middle to its corner.
const half_size = Point(23.0, 11.0)

// Labels are enlarged by this where the board is small.
const small_board_scale = 1.3
const margin = 3.0

// How far an enlarged label reaches from its middle, with its margin.
const label_reach = Point(
  (half_size.x * small_board_scale).round() + margin,
  (half_size.y * small_board_scale).round() + margin,
)

pub view Labels(peg: Size, points: [Point], tags: [Tag]) {
  live goal = points_of(game.puzzle.goal.shape)

  for i, knot in game.puzzle.marked key i {
    web = game.puzzle.start.web
    percent = 100.0 * F64(web.pulls[peg][knot]) / F64(web.scale)
    spot = label_spot(points[knot], @goal[knot], tags)
    <g
      class="share"
      transform="translate({spot.svg()})"
      style.--small-board-scale={small_board_scale}
    >
      <rect
        x={-half_size.x}
        y={-half_size.y}
        width={2.0 * half_size.x}
        height={2.0 * half_size.y}
        rx={half_size.y}
      />
      <text y="5.5" fill={Mark.all[i].color}>"{percent.round().to_fixed(0)}%"</text>
    </g>
  }
}

// The middle of a knot's label. It goes above the knot or else below it. If the pole, a tag or the
// letter of a tag's peg is in the way of both, it goes just beyond the nearest that leaves it
// clear.
fn label_spot(knot: Point, pole: Point, tags: [Tag]) -> Point {
  var discs = [(knot, knot_radius), (pole, footing_radius)].list()
  for tag in tags {
    discs.extend([(tag.at, knot_radius), (tag.peg, letter_reach)])
  }

  x = knot.x.clamp(label_reach.x, board_width - label_reach.x)
  for (beside, radius) in discs.sorted_by(disc => disc.0.distance(knot)) {
    gap = radius + label_reach.y
    for y in [beside.y - gap, beside.y + gap] {
      spot = Point(x, y.clamp(label_reach.y, board_height - label_reach.y))
      if discs.all(disc => is_clear(spot, disc.0, disc.1)) { return spot }
    }
  }

  panic("there's always room on one side")
}

// A label that's exactly a gap away mustn't be lost to rounding, so it may use up 1 of its margin.
fn is_clear(label: Point, center: Point, radius: F64) -> Bool {
  (label.x - center.x).abs() > radius + label_reach.x - 1.0
    or (label.y - center.y).abs() > radius + label_reach.y - 1.0
}
