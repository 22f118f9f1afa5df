import ./campsite { puzzle_of }
import ./point { points_of }
import ./trail { campsites }

test "every web comes to rest on its exact shape within two seconds, at any frame rate" {
  puzzle = puzzle_of(campsites[each(0..campsites.size)])
  rate = each(20, 60, 240)
  goal = points_of(puzzle.goal.shape)
  var springs = Springs.at_rest(points_of(puzzle.start.shape))
  for frame in 0..2 * rate {
    springs.advance(puzzle.start.web, goal, 1.0 / F64(rate))
    if frame == 0 { expect springs.points != goal }
  }

  expect springs.points == goal
}
