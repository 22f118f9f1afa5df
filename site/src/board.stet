// The campsite as it's seen from above.
import ./game
import ./meadow { Meadow }
import ./pegs { Pegs }
import ./point { board_height, board_width, points_of }
import ./rigging { Knots, Poles, Ropes }

pub view Board() {
  live points = points_of(game.puzzle.start.shape)

  <svg id="board" viewBox="0 0 {board_width} {board_height}" role="group" aria-label="The campsite">
    <Meadow/>
    <Ropes points={@points}/>
    <Poles/>
    <Knots points={@points}/>
    <Pegs points={@points}/>
  </svg>
}
