import ./trail { campsites }

// How many suggestions it takes to solve the puzzle. Once there's one, there must always be
// another.
fn follow_advice(puzzle: Puzzle, take pitch: Pitch) -> Int {
  for moves in 0..20 {
    if puzzle.is_solved_by(pitch) { return moves }
    move = suggest(puzzle, pitch) else panic("the advice led nowhere")
    expect pitch.make(move) is none
  }

  panic("the advice went round in circles")
}

test "from the start, the advice solves each campsite in par" {
  puzzle = campsites[each(0..campsites.size)].puzzle() else panic("it keeps the rules")
  expect follow_advice(puzzle, puzzle.start) == puzzle.par()
}

test "after stray moves, any advice leads to a solution" (site: u8, strays: [(u8, i8, i8); 4]) {
  puzzle = campsites[Int(site) % campsites.size].puzzle() else panic("it keeps the rules")
  var pitch = copy puzzle.start
  for (choice, east, south) in strays {
    peg = Int(choice) % pitch.pegs.size
    _ = pitch.make(Move { peg, to: pitch.pegs[peg].shifted(east % 4, south % 4) })
  }

  if suggest(puzzle, pitch) is not none { _ = follow_advice(puzzle, pitch) }
}
