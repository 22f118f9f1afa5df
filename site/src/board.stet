// The campsite as it's seen from above.
import ./canopy { Canopy }
import ./field { Hole }
import ./game
import ./guides { OpenHoles }
import ./hand
import ./meadow { Meadow }
import ./pegs { Pegs }
import ./picnic { Picnic }
import ./point { Point, average, board_height, board_width, points_of }
import ./rigging { Knots, Poles, Ropes }

pub view Board() {
  live points = points_of(hand.shape)

  <svg
    id="board"
    viewBox="0 0 {board_width} {board_height}"
    role="group"
    aria-label="The campsite"
    class.holding={hand.held is not none}
    on.pointerdown={if event.button == 0 { hand.pointer_down(event.id, hole_under(event)) }}
    on.pointermove={hand.pointer_move(event.id, hole_under(event))}
    on.pointerleave={hand.pointer_move(event.id, none)}
    on.pointerup={hand.pointer_up(event.id)}
    on.pointercancel={hand.put_back()}
    // Otherwise a press on the grass would take the focus from the peg that's held.
    on.mousedown={event.prevent_default()}
  >
    <Meadow/>
    <Picnic at={average(corners(points_of(game.puzzle.goal.shape)))}/>
    <Canopy corners={corners(@points)}/>
    if hand.held is some(move) { <OpenHoles peg={move.peg}/> }
    <Ropes points={@points}/>
    <Poles/>
    <Knots points={@points}/>
    <Pegs points={@points}/>
  </svg>
}

fn corners(points: [Point]) -> List<Point> {
  pattern = game.campsite.pattern
  pattern.points(pattern.hem).map(knot => points[knot])
}

fn hole_under(event: PointerEvent) -> Hole? {
  Point(event.x, event.y).times(board_width / event.width).nearest_hole()
}
