// Finds a way on from wherever the player has got to.
import ./field { Hole, Move }
import ./pitch { Pitch }
import ./puzzle { Puzzle }

// The first move of the shortest solution that uses only holes in which the camper had each peg.
// Gives none if there isn't one, which can't happen at the start.
pub fn suggest(puzzle: Puzzle, pitch: Pitch) -> Move? {
  var choices = copy puzzle.plan
  for peg, to in puzzle.start.pegs { choices.push(Move { peg, to }) }

  var seen = Set<List<Hole>>(), queue = Deque<(Pitch, Move?)>()
  seen.add(pitch.pegs)
  queue.push_back((pitch, none))
  while queue.pop_front() is some((from, first_move)) {
    for move in choices {
      next = from.after([move]) else continue
      if seen.has(next.pegs) { continue }
      if puzzle.is_solved_by(next) { return first_move else move }
      seen.add(next.pegs)
      queue.push_back((next, first_move else move))
    }
  }

  none
}
