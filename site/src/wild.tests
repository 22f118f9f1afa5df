import ./campsite { puzzle_of }

test "any number makes a campsite that its plan solves, and always the same one" (number: Int) {
  site = wild_campsite(number)
  expect site == wild_campsite(number) and 2 <= site.plan.size <= 4

  puzzle = puzzle_of(site)
  var pitch = copy puzzle.start
  expect not puzzle.is_solved_by(pitch)
  for move in site.plan { expect pitch.make(move) is none }
  expect puzzle.is_solved_by(pitch)
}

test "neighboring numbers make different campsites" {
  expect Set.of(List.filled_by(50, number => wild_campsite(number).pegs)).size == 50
}
