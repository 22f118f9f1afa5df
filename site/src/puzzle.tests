import ./field { Hole }
import ./hammock { hammock }

const plan: List<Move> = [Move { peg: 1, to: Hole(6, 6) }]

test "any layout that brings the knot over its pole solves the puzzle" {
  puzzle = Puzzle.set(hammock(), plan, [2]) else panic("the plan is allowed")
  other_way = hammock().after([Move { peg: 0, to: Hole(2, 6) }]) else panic("it's allowed")
  near_miss = hammock().after([Move { peg: 0, to: Hole(2, 5) }]) else panic("it's allowed")
  expect puzzle.is_solved_by(other_way) and not puzzle.is_solved_by(near_miss)
}

test "a puzzle needs an allowed plan, marks on knots, and something to do" {
  expect Puzzle.set(hammock(), [Move { peg: 1, to: Hole(10, 4) }], [2]) is none
  expect Puzzle.set(hammock(), plan, [1]) is none
  expect Puzzle.set(hammock(), plan, []) is none
  expect Puzzle.set(hammock(), [], [2]) is none
}

expect [2, 3, 4, 6, 7].map(moves => stars_for(moves, 3)) == [3, 3, 2, 2, 1]

test "a knot is over its pole up to exactly a fifth of a pace away" {
  puzzle = Puzzle.set(hammock(), plan, [2]) else panic("the plan is allowed")
  var shape = copy puzzle.goal.shape
  shape.xs[2] += 2 * shape.tenth
  expect puzzle.is_over_pole(shape, 2)
  shape.ys[2] += 1
  expect not puzzle.is_over_pole(shape, 2)
}
