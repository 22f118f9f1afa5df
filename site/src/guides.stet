// Marks on the ground that help the player to choose a hole.
import ./field { Hole, Move, all_holes }
import ./game
import ./marks { Mark }
import ./point { Point, board_height, board_width, point_of, points_of }
import ./rigging { footing_radius, knot_radius }
import ./tags { Tag }

// How far a label reaches from its middle, with a margin, when guides.css enlarges it for a phone.
const label_reach = Point(33.0, 17.0)

// Lights the holes that a peg may go to, and rings the one that it came from.
pub view OpenHoles(peg: Size) {
  live home = game.round.pitch.pegs[peg]
  live open =
    all_holes.filter(to => to != @home and game.round.pitch.refusal(Move { peg, to }) is none)

  <circle class="home" transform="translate({point_of(@home).svg()})" r="16"/>
  for i, hole in @open key i {
    <circle class="open-hole" transform="translate({point_of(hole).svg()})" r="6"/>
  }
}

// Crosses out the hole that a peg was refused. The mark is hollow, since a peg or a knot may be
// there.
pub view RefusedHole(hole: Hole) {
  <g id="refused-hole" transform="translate({point_of(hole).svg()})">
    <circle r="23"/>
    <path d="M-22 -22 l12 12 M22 -22 l-12 12 M-22 22 l12 -12 M22 22 l-12 -12"/>
  </g>
}

// A dotted line from each marked knot to its pole.
pub view Bearings(points: [Point]) {
  live goal = points_of(game.puzzle.goal.shape)

  for i, knot in game.puzzle.marked key i {
    <path
      class="bearing"
      d="M{@goal[knot].svg()} L{points[knot].svg()}"
      stroke={Mark.all[i].color}
    />
  }
}

// Labels each marked knot with how much of a peg's movement it follows.
pub view Shares(peg: Size, points: [Point], tags: [Tag]) {
  live goal = points_of(game.puzzle.goal.shape)

  for i, knot in game.puzzle.marked key i {
    web = game.puzzle.start.web
    percent = 100.0 * F64(web.pulls[peg][knot]) / F64(web.scale)
    <g class="share" transform="translate({label_spot(points[knot], @goal[knot], tags).svg()})">
      <rect x="-23" y="-11" width="46" height="22" rx="11"/>
      <text y="5.5" fill={Mark.all[i].color}>"{percent.round().to_fixed(0)}%"</text>
    </g>
  }
}

// The middle of a knot's label. It goes above the knot or else below it. If the pole, a tag or the
// letter of a tag's peg is in the way of both, it goes just beyond the nearest that leaves it
// clear.
fn label_spot(knot: Point, pole: Point, tags: [Tag]) -> Point {
  var discs = [(knot, knot_radius), (pole, footing_radius)].list()
  for tag in tags {
    discs.extend([(tag.at, knot_radius), (tag.peg, knot_radius)])
  }

  x = knot.x.clamp(label_reach.x, board_width - label_reach.x)
  for (beside, radius) in discs.sorted_by(disc => disc.0.distance(knot)) {
    gap = radius + label_reach.y
    for y in [beside.y - gap, beside.y + gap] {
      spot = Point(x, y.clamp(label_reach.y, board_height - label_reach.y))
      if discs.all(disc => is_clear(spot, disc.0, disc.1)) { return spot }
    }
  }

  panic("there's always room on one side")
}

// A label that's exactly a gap away mustn't be lost to rounding, so it may use up 1 of its margin.
fn is_clear(label: Point, center: Point, radius: F64) -> Bool {
  (label.x - center.x).abs() > radius + label_reach.x - 1.0
    or (label.y - center.y).abs() > radius + label_reach.y - 1.0
}

// Rings the peg to move, and at the second asking, the hole for it too.
pub view HintRings(move: Move) {
  from = point_of(game.round.pitch.pegs[move.peg])
  to = point_of(move.to)

  <g class="hint">
    <circle id="hinted-peg" transform="translate({from.svg()})" r="26"/>
    if game.hint_level == :hole {
      gap = from.distance(to)
      <path d="M{from.toward(to, 30.0 / gap).svg()} L{to.toward(from, 19.0 / gap).svg()}"/>
      <circle id="hinted-hole" transform="translate({to.svg()})" r="15"/>
    }
  </g>
}
