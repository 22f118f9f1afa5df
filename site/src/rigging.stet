// The ropes, knots and poles.
import icons { Icon }
import ./balance { Rope }
import ./game
import ./hand
import ./marks { Mark }
import ./point { Point, pace, points_of }
import ./puzzle { pole_reach }

pub const knot_radius = 13.0

// A knot is over its pole just when it fits inside the pole's ring.
const ring_radius = knot_radius + F64(pole_reach) * pace / 10.0
pub const footing_radius = ring_radius + 4.0

pub view Ropes(points: [Point]) {
  for i, rope in game.puzzle.start.web.ropes key i {
    <Cord rope={rope} from={points[rope.from]} to={points[rope.to]}/>
  }
}

// A rope gets thinner as it's stretched, and changes color near its limit.
view Cord(rope: Rope, from: Point, to: Point) {
  strain = from.distance(to) / (F64(rope.limit) * pace / 10.0)
  width = max(6.5 - 4.0 * strain, 2.5)
  path = "M{from.svg()} L{to.svg()}"
  is_marked = hand.refusal is some(:overstrained(ropes)) and ropes.has(rope)

  <g class="rope" class.taut={strain > 0.9} class.overstrained={is_marked}>
    if is_marked { <path class="glow" d={path}/> }
    <path class="casing" d={path} stroke-width={width + 2.5}/>
    <path class="cord" d={path} stroke-width={width}/>
    <path class="twist" d={path} stroke-width={width} pathLength="60"/>
    if is_marked {
      <g class="warning-sign" transform="translate({from.toward(to, 0.5).svg()})">
        <circle r="11"/>
        <path d="M0 -5 v5 m0 5 v0.1"/>
      </g>
    }
  </g>
}

pub view Poles() {
  live goal = points_of(game.puzzle.goal.shape)

  for i, knot in game.puzzle.marked key i {
    mark = Mark.all[i]
    <g
      class="pole"
      class.covered={game.puzzle.is_over_pole(hand.shape, knot)}
      transform="translate({@goal[knot].svg()})"
      color={mark.color}
    >
      <circle class="footing" r={footing_radius}/>
      <circle class="ring" r={ring_radius + 1.5} pathLength="48"/>
      <Icon name={mark.icon} x="-10" y="-10" width="20" height="20"/>
    </g>
  }
}

pub view Knots(points: [Point]) {
  for knot in game.puzzle.start.pegs.size..points.size if not game.puzzle.marked.has(knot) {
    <circle class="knot" transform="translate({points[knot].svg()})" r="6.5"/>
  }
  for i, knot in game.puzzle.marked key i {
    <g class="marked-knot" transform="translate({points[knot].svg()})">
      <KnotFace mark={Mark.all[i]}/>
    </g>
  }
}

pub view KnotFace(mark: Mark) {
  <circle class="face" r={knot_radius} fill={mark.color}/>
  <Icon name={mark.icon} class="face-emblem" x="-9" y="-9" width="18" height="18"/>
}
