// The campsite as it's seen from above.
import ./canopy { Canopy, FairyLights }
import ./field { Hole }
import ./game
import ./guides { Bearings, HintRings, OpenHoles, RefusedHole }
import ./hand
import ./labels { Labels }
import ./meadow { Meadow }
import ./pegs { Pegs }
import ./picnic { Picnic }
import ./point { Point, average, board_height, board_width, points_of }
import ./rigging { Knots, Poles, Ropes }
import ./springs { Springs }
import ./tags { Tags, tags_for }
import ./weather { Breeze, Nightfall }

pub view Board() {
  live balance = points_of(hand.shape)
  var springs = Springs.at_rest(@balance)
  live points = @springs.points

  task follow_balance {
    restart on @balance

    if Window.matches_media("(prefers-reduced-motion: reduce)") {
      @springs = Springs.at_rest(@balance)
    }

    var last_frame: F64? = none
    while @points != @balance {
      now = await Window.next_frame()

      // A hidden tab gets no frames, so the gap is limited.
      milliseconds = min(now - (last_frame else (now - 16.0)), 50.0)
      last_frame = now
      @springs.advance(game.puzzle.start.web, @balance, milliseconds / 1000.0)
    }
  }

  <svg
    id="board"
    viewBox="0 0 {board_width} {board_height}"
    role="group"
    aria-label="The campsite"
    class.holding={hand.held is not none}
    on.pointerdown={if event.button == 0 { hand.pointer_down(event.id, hole_under(event)) }}
    on.pointermove={hand.pointer_move(event.id, hole_under(event))}
    on.pointerleave={hand.pointer_move(event.id, none)}
    on.pointerup={hand.pointer_up(event.id)}
    on.pointercancel={hand.pointer_cancel(event.id)}
    // Otherwise a press on the grass would take the focus from the peg that's held.
    on.mousedown={event.prevent_default()}
  >
    <Layers points={@points}/>
  </svg>
}

// Everything on the board, from the ground up.
view Layers(points: [Point]) {
  live picnic_spot = average(corners(points_of(game.puzzle.goal.shape)))
  live tags =
    tags_for(points[..game.puzzle.start.pegs.size], game.puzzle.marked.map(knot => points[knot]))

  <Meadow/>
  if game.is_solved { <Nightfall lantern={@picnic_spot}/> }
  <Breeze wind={game.puzzle.start.wind}/>
  <Picnic at={@picnic_spot}/>
  <Canopy corners={corners(points)} peak={peak(points)}/>
  <Poles/>
  if hand.held is some(move) { <OpenHoles peg={move.peg}/> }
  <Ropes points={points}/>
  if game.is_solved { <FairyLights corners={corners(points)}/> }
  <Bearings points={points}/>
  <Knots points={points}/>
  if game.hint is some(move) { <HintRings move={move}/> }
  <Pegs points={points}/>
  if game.refused is some(move) { <RefusedHole hole={move.to}/> }
  if hand.held is some(move) { <Labels peg={move.peg} points={points} tags={@tags}/> }
  <Tags tags={@tags}/>
}

fn corners(points: [Point]) -> List<Point> {
  pattern = game.campsite.pattern
  pattern.points(pattern.hem).map(knot => points[knot])
}

// The cloth rises to the knots inside its hem, if there are any.
fn peak(points: [Point]) -> Point {
  pattern = game.campsite.pattern
  inner = points[pattern.pegs + pattern.hem.size..]
  if inner.is_empty() { average(corners(points)) } else { average(inner) }
}

fn hole_under(event: PointerEvent) -> Hole? {
  Point(event.x, event.y).times(board_width / event.width).nearest_hole()
}
