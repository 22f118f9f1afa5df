// Marks on the ground that help the player to choose a hole.
import ./field { Hole, Move, all_holes }
import ./game
import ./marks { Mark }
import ./point { Point, point_of, points_of }

// Lights the holes that a peg may go to, and rings the one that it came from.
pub view OpenHoles(peg: Size) {
  live home = game.round.pitch.pegs[peg]
  live open =
    all_holes.filter(to => to != @home and game.round.pitch.refusal(Move { peg, to }) is none)

  <circle class="home" transform="translate({point_of(@home).svg()})" r="16"/>
  for i, hole in @open key i {
    <circle class="open-hole" transform="translate({point_of(hole).svg()})" r="6"/>
  }
}

// Crosses out the hole that a peg was refused. The mark is hollow, since a peg or a knot may be
// there.
pub view RefusedHole(hole: Hole) {
  <g id="refused-hole" transform="translate({point_of(hole).svg()})">
    <circle r="23"/>
    <path d="M-22 -22 l12 12 M22 -22 l-12 12 M-22 22 l12 -12 M22 22 l-12 -12"/>
  </g>
}

// A dotted line from each marked knot to its pole.
pub view Bearings(points: [Point]) {
  live goal = points_of(game.puzzle.goal.shape)

  for i, knot in game.puzzle.marked key i {
    <path
      class="bearing"
      d="M{@goal[knot].svg()} L{points[knot].svg()}"
      stroke={Mark.all[i].color}
    />
  }
}

// Rings the peg to move, and at the second asking, the hole for it too.
pub view HintRings(move: Move) {
  from = point_of(game.round.pitch.pegs[move.peg])
  to = point_of(move.to)

  <g class="hint">
    <circle id="hinted-peg" transform="translate({from.svg()})" r="26"/>
    if game.hint_level == :hole {
      gap = from.distance(to)
      <path d="M{from.toward(to, 30.0 / gap).svg()} L{to.toward(from, 19.0 / gap).svg()}"/>
      <circle id="hinted-hole" transform="translate({to.svg()})" r="15"/>
    }
  </g>
}
