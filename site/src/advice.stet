// Finds a way on from wherever the player has got to.
import ./advice_proofs { is_explored, is_route, none_solves, nothing_was_missed, sets_off }
import ./field { Hole, Move }
import ./par { par_route, shortest_win }
import ./pitch { Pitch, has_one_shape }
import ./puzzle { Puzzle, covers_poles, solves }
import ./round { Round }

// The first move of a shortest win, if that takes one or two. Trying every hole for longer would be
// slow, so further out it's of the shortest win that uses only the camper's holes. Where there's no
// such win, it's a step back toward the start, where there always is one.
pub fn suggest(puzzle: Puzzle, round: Round) -> Move? {
  spec pitch = round.pitch
  spec is_of_puzzle = puzzle.start.after(round.played) == pitch

  // A hint is never refused, and never leaves its peg where it is.
  claim if is_of_puzzle and result is some(move) {
    move.peg < pitch.pegs.size and pitch.pegs[move.peg] != move.to and pitch.refusal(move) is none
  }

  claim if is_of_puzzle { (result is none) == covers_poles(puzzle, pitch.shape) }

  match shortest_win(puzzle, round.pitch, 2) else campers_route(puzzle, round.pitch) {
    some(route) => route.first()
    none => step_back(puzzle.start, round)
  }
}

// The move to the round's earliest layout that's one move away, which skips any detour since then.
fn step_back(start: Pitch, round: Round) -> Move? {
  var earlier = copy start.pegs
  for move in round.played {
    if move_between(round.pitch.pegs, earlier) is some(back) { return back }
    earlier[move.peg] = move.to
  }

  none
}

// Gives none unless the layouts differ in just one peg.
fn move_between(from: [Hole], to: [Hole]) -> Move? {
  for peg, hole in to {
    if hole != from[peg] {
      return if from[peg + 1..] == to[peg + 1..] { Move { peg, to: hole } } else { none }
    }
  }

  none
}

// The puzzle is solved already, or can't be by the camper's moves alone.
pub spec fn has_no_way_on(puzzle: Puzzle, pitch: Pitch) -> Bool {
  covers_poles(puzzle, pitch.shape) or every route: List<Move> {
    if (every move in route { is_campers(puzzle, move) }) { not solves(puzzle, pitch, route) }
  }
}

// The move is to a hole in which the camper had that peg, or would put it to make par.
pub spec fn is_campers(puzzle: Puzzle, move: Move) -> Bool {
  par_route(puzzle).has(move) or puzzle.plan.has(move) or puzzle.start.pegs.get(move.peg) == move.to
}

fn campers_moves(puzzle: Puzzle) -> List<Move> {
  claim every move: Move { result.has(move) == is_campers(puzzle, move) }

  pegs = puzzle.start.pegs
  par_route(puzzle) + puzzle.plan + List.filled_by(pegs.size, peg => Move { peg, to: pegs[peg] })
}

fn campers_route(puzzle: Puzzle, pitch: Pitch) -> List<Move>? {
  claim if result is some(route) {
    route.size > 0 and sets_off(pitch, route) and solves(puzzle, pitch, route)
  }

  claim if result is none { has_no_way_on(puzzle, pitch) }

  choices = campers_moves(puzzle)
  var seen = Set<List<Hole>>(), queue = Deque<(Pitch, List<Move>)>()
  seen.add(pitch.pegs)
  queue.push_back((pitch, []))
  while queue.pop_front() is some((from, route)) {
    invariant every entry in queue { is_route(pitch, entry.1, entry.0) }

    // Each layout that's been seen is waiting its turn, or has had it.
    invariant every layout in seen {
      (any entry in queue { entry.0.pegs == layout }) or is_explored(pitch, layout, choices, seen)
    }

    for at, move in choices {
      invariant seen.has(pitch.pegs) and none_solves(puzzle, pitch, seen)
      invariant is_explored(pitch, from.pegs, choices[..at], seen)
      invariant every layout in seen {
        layout == from.pegs
          or (any entry in queue { entry.0.pegs == layout })
          or is_explored(pitch, layout, choices, seen)
      }

      next = from.after([move]) else continue
      if seen.has(next.pegs) { continue }
      longer = route + [move]
      prove is_route(pitch, longer, next)
      if puzzle.is_solved_by(next) { return longer }
      proof has_one_shape(next)
      seen.add(next.pegs)
      queue.push_back((next, longer))
    }
  }

  proof nothing_was_missed(puzzle, pitch, choices, seen)
  none
}
