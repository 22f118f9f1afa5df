// The campsite as it's seen from above.
import ./canopy { Canopy }
import ./game
import ./meadow { Meadow }
import ./pegs { Pegs }
import ./picnic { Picnic }
import ./point { Point, average, board_height, board_width, points_of }
import ./rigging { Knots, Poles, Ropes }

pub view Board() {
  live points = points_of(game.puzzle.start.shape)

  <svg id="board" viewBox="0 0 {board_width} {board_height}" role="group" aria-label="The campsite">
    <Meadow/>
    <Picnic at={average(corners(points_of(game.puzzle.goal.shape)))}/>
    <Canopy corners={corners(@points)}/>
    <Ropes points={@points}/>
    <Poles/>
    <Knots points={@points}/>
    <Pegs points={@points}/>
  </svg>
}

fn corners(points: [Point]) -> List<Point> {
  pattern = game.campsite.pattern
  pattern.points(pattern.hem).map(knot => points[knot])
}
