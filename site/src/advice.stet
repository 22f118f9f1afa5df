// Finds a way on from wherever the player has got to.
import ./advice_proofs {
  are_routes, is_all_seen, is_explored, none_solves, nothing_was_missed, sees_one_move_further,
  sets_off, start_is_in_sight,
}
import ./field { Hole, Move }
import ./par { par_route, shortest_win }
import ./pitch { Pitch, can_follow, can_stand, has_one_shape, layout_after }
import ./puzzle { Puzzle, covers_poles, leads_to, solves }
import ./round { Round, is_round_of }

// The first move of a shortest win, if that takes one or two. Trying every hole for longer would be
// slow, so further out it's of the shortest win that uses only the camper's holes. Where there's no
// such win, it's a step back toward the start, where there always is one.
pub fn suggest(puzzle: Puzzle, round: Round) -> Move? {
  spec pitch = round.pitch
  claim if is_round_of(puzzle.start, round) {
    (result is none) == covers_poles(puzzle, pitch.shape)
  }

  // A hint is never refused, and never leaves its peg where it is.
  claim if is_round_of(puzzle.start, round) and result is some(move) {
    move.peg < pitch.pegs.size and pitch.pegs[move.peg] != move.to and pitch.refusal(move) is none
  }

  // advice_proofs.stet shows that following such moves wins.
  claim if is_round_of(puzzle.start, round) and result is some(move) {
    gets_closer(puzzle, round, move)
  }

  prove if covers_poles(puzzle, pitch.shape) { solves(puzzle, pitch, []) }
  match shortest_win(puzzle, round.pitch, 2) else campers_route(puzzle, round.pitch) {
    some(route) => {
      proof sets_off(puzzle, pitch, route)
      route.first()
    }
    none => {
      proof start_is_in_sight(puzzle, pitch)
      step_back(puzzle.start, round)
    }
  }
}

// The move begins a shortest win of those that are in sight, or if there are none, it goes back.
pub spec fn gets_closer(puzzle: Puzzle, round: Round, move: Move) -> Bool {
  if any route: List<Move> { is_in_sight(puzzle, round.pitch, route) } {
    any route: List<Move> {
      is_best_in_sight(puzzle, round.pitch, route) and route.first() == move
    }
  } else {
    goes_back(puzzle.start, round, move)
  }
}

// The route wins, either in two moves at most or by the camper's holes.
pub spec fn is_in_sight(puzzle: Puzzle, pitch: Pitch, route: [Move]) -> Bool {
  solves(puzzle, pitch, route) and (route.size <= 2 or is_campers_route(puzzle, route))
}

pub spec fn is_best_in_sight(puzzle: Puzzle, pitch: Pitch, route: [Move]) -> Bool {
  is_in_sight(puzzle, pitch, route) and every other: List<Move> {
    if is_in_sight(puzzle, pitch, other) { other.size >= route.size }
  }
}

// The move leads to a layout that the round had before it ever had this one.
pub spec fn goes_back(start: Pitch, round: Round, move: Move) -> Bool {
  pegs = round.pitch.pegs
  move.peg < pegs.size and any at in 0..round.played.size {
    layout_after(start.pegs, round.played[..at]) == pegs.with_item_at(move.peg, move.to)
      and every before in 0..=at { layout_after(start.pegs, round.played[..before]) != pegs }
  }
}

// The move to the round's earliest layout that's one move away, which skips any detour since then.
fn step_back(start: Pitch, round: Round) -> Move? {
  spec pegs = round.pitch.pegs
  claim if is_round_of(start, round) and pegs != start.pegs {
    result is some(move)
      and goes_back(start, round, move)
      and pegs[move.peg] != move.to
      and can_stand(start.web, start.wind, pegs.with_item_at(move.peg, move.to))
  }

  var earlier = copy start.pegs
  for at, move in round.played {
    invariant earlier == layout_after(start.pegs, round.played[..at])
    invariant if is_round_of(start, round) and pegs != start.pegs {
      can_stand(start.web, start.wind, earlier)
        and every before in 0..=at { layout_after(start.pegs, round.played[..before]) != pegs }
    }

    if move_between(round.pitch.pegs, earlier) is some(back) { return back }
    earlier[move.peg] = move.to
  }

  none
}

// Gives none unless the layouts differ in just one peg.
fn move_between(from: [Hole], to: [Hole]) -> Move? {
  require from.size == to.size
  claim if result is some(move) {
    move.peg < from.size and from != to and from.with_item_at(move.peg, move.to) == to
  }

  claim every move: Move {
    if move.peg < to.size and from != to and to.with_item_at(move.peg, move.to) == from {
      result is not none
    }
  }

  for peg, hole in to {
    if hole != from[peg] {
      return if from[peg + 1..] == to[peg + 1..] { Move { peg, to: hole } } else { none }
    }
  }

  none
}

// The move is to a hole in which the camper had that peg, or would put it to make par.
pub spec fn is_campers(puzzle: Puzzle, move: Move) -> Bool {
  par_route(puzzle).has(move) or puzzle.plan.has(move) or puzzle.start.pegs.get(move.peg) == move.to
}

pub spec fn is_campers_route(puzzle: Puzzle, route: [Move]) -> Bool {
  every move in route { is_campers(puzzle, move) }
}

fn campers_moves(puzzle: Puzzle) -> List<Move> {
  claim every move: Move { result.has(move) == is_campers(puzzle, move) }

  pegs = puzzle.start.pegs
  par_route(puzzle) + puzzle.plan + List.filled_by(pegs.size, peg => Move { peg, to: pegs[peg] })
}

fn campers_route(puzzle: Puzzle, pitch: Pitch) -> List<Move>? {
  proved require not covers_poles(puzzle, pitch.shape)
  claim if result is some(route) {
    solves(puzzle, pitch, route) and is_campers_route(puzzle, route)
  }

  claim every other: List<Move> {
    if solves(puzzle, pitch, other) and is_campers_route(puzzle, other) {
      result is some(route) and route.size <= other.size
    }
  }

  choices = campers_moves(puzzle)
  var seen = Set<List<Hole>>(), latest: List<(Pitch, List<Move>)> = [(pitch, [])]
  seen.add(pitch.pegs)

  // This pitch doesn't win, so nor does any other with the same pegs.
  proof has_one_shape(pitch)
  spec var moves = 0
  while not latest.is_empty() {
    // The search has seen the layout that it began at, and none that wins.
    invariant moves >= 0 and seen.has(pitch.pegs) and none_solves(puzzle, pitch, seen)
    invariant are_routes(pitch, choices, moves, latest)

    // No route that's this short wins, so the next win that's found is a shortest.
    invariant is_all_seen(pitch, choices, moves, seen)

    spec before = seen
    var further = List<(Pitch, List<Move>)>()
    for i, entry in latest {
      invariant are_routes(pitch, choices, moves + 1, further)

      // Each new layout waits its turn in `further`.
      invariant every layout in seen {
        before.has(layout) or any waiting in further { waiting.0.pegs == layout }
      }

      (from, route) = entry
      for at, move in choices {
        invariant (every layout in before { seen.has(layout) }) and none_solves(puzzle, pitch, seen)

        // This repeats the outer loop's invariant, which spares the prover a long search.
        invariant every layout in seen {
          before.has(layout) or any waiting in further { waiting.0.pegs == layout }
        }

        invariant is_explored(pitch, from.pegs, choices[..at], seen)
        invariant every layout in before {
          is_explored(pitch, layout, choices, seen)
            or any j in i..latest.size { latest[j].0.pegs == layout }
        }

        next = from.after([move]) else continue
        if seen.has(next.pegs) { continue }
        longer = route + [move]
        prove can_follow(pitch, longer) and leads_to(pitch, longer, next)
        if puzzle.is_solved_by(next) { return longer }
        proof has_one_shape(next)
        seen.add(next.pegs)
        further.push((next, longer))
      }
    }

    proof sees_one_move_further(pitch, choices, moves, before, seen)
    latest = further
    spec moves += 1
  }

  proof nothing_was_missed(pitch, choices, seen)
  none
}
