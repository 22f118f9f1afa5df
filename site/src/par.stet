// Finds the fewest moves that can win, using any holes.
import ./field { Hole, Move, all_holes }
import ./pitch { Pitch }
import ./puzzle { Puzzle }
import ./wins { differences, winning_layouts }

pub fn par_of(puzzle: Puzzle) -> Int { par_route(puzzle).size }

// A shortest win from the start. That's the camper's plan, unless there's a short cut.
pub fn par_route(puzzle: Puzzle) -> List<Move> {
  shortest_win(puzzle, puzzle.start, puzzle.plan.size - 1) else puzzle.plan
}

// Gives none if every win would take more than `limit` moves.
pub fn shortest_win(puzzle: Puzzle, pitch: Pitch, limit: Int) -> List<Move>? {
  for moves in 0..=limit {
    if route_to(winning_layouts(puzzle, pitch.pegs, moves), pitch, moves) is some(route) {
      return route
    }
  }

  none
}

// A way to one of these layouts in at most so many moves. A move changes only one peg, so it's
// tried only if it leaves few enough of them out of place.
fn route_to(layouts: [List<Hole>], pitch: Pitch, moves: Int) -> List<Move>? {
  if layouts.has(pitch.pegs) { return some([]) }
  for peg in 0..pitch.pegs.size {
    for to in all_holes {
      var pegs = copy pitch.pegs
      pegs[peg] = to
      in_reach = layouts.filter(layout => differences(layout, pegs) < moves)
      if in_reach.is_empty() { continue }
      move = Move { peg, to }
      next = pitch.after([move]) else continue
      if route_to(in_reach, next, moves - 1) is some(rest) { return [move] + rest }
    }
  }

  none
}
