// Finds a way on from wherever the player has got to.
import ./field { Hole, Move }
import ./pitch { Pitch, can_follow }
import ./puzzle { Puzzle, covers_poles, leads_to }

// The first move of the shortest solution that uses only holes in which the camper had each peg.
// Gives none if there isn't one, which can't happen at the start.
pub fn suggest(puzzle: Puzzle, pitch: Pitch) -> Move? {
  // A hint is never refused, never leaves its peg where it is, and always begins a solution.
  claim if result is some(move) {
    move.peg < pitch.pegs.size and pitch.pegs[move.peg] != move.to and pitch.refusal(move) is none
  }

  claim if result is some(move) {
    any route: List<Move> { route.first() == move and solves(puzzle, pitch, route) }
  }

  shortest_route(puzzle, pitch)?.first()
}

spec fn solves(puzzle: Puzzle, start: Pitch, route: [Move]) -> Bool {
  can_follow(start, route) and any end: Pitch {
    leads_to(start, route, end) and covers_poles(puzzle, end.shape)
  }
}

fn shortest_route(puzzle: Puzzle, pitch: Pitch) -> List<Move>? {
  claim if result is some(route) { solves(puzzle, pitch, route) and sets_off(pitch, route) }

  var choices = copy puzzle.plan
  for peg, to in puzzle.start.pegs { choices.push(Move { peg, to }) }

  var seen = Set<List<Hole>>(), queue = Deque<(Pitch, List<Move>)>()
  seen.add(pitch.pegs)
  queue.push_back((pitch, []))
  while queue.pop_front() is some((from, route)) {
    invariant seen.has(pitch.pegs)
    invariant every entry in queue { is_route(pitch, entry.1, entry.0) }

    for move in choices {
      invariant seen.has(pitch.pegs)
      invariant every entry in queue { is_route(pitch, entry.1, entry.0) }

      next = from.after([move]) else continue
      if seen.has(next.pegs) { continue }
      longer = route + [move]
      prove is_route(pitch, longer, next)
      if puzzle.is_solved_by(next) { return longer }
      seen.add(next.pegs)
      queue.push_back((next, longer))
    }
  }

  none
}

spec fn is_route(start: Pitch, route: [Move], end: Pitch) -> Bool {
  can_follow(start, route) and leads_to(start, route, end) and sets_off(start, route)
}

// The first move, if there is one, takes its peg to another hole.
spec fn sets_off(start: Pitch, route: [Move]) -> Bool {
  if route.first() is some(move) { start.pegs.get(move.peg) != move.to } else { true }
}
