// Why following hints wins, and why the search of the camper's holes finds the shortest way through
// them. None of this runs.
import ./advice { gets_closer, is_best_in_sight, is_in_sight }
import ./field { Hole, Move }
import ./par { par_route }
import ./par_proofs { splits_at_first_move }
import ./pitch { Pitch, can_follow, can_stand, has_one_shape, is_same_canopy, layout_after }
import ./puzzle { Puzzle, covers_poles, leads_to, solves }
import ./round { Round, is_round_of }

// Each round is the one before it, after a hint has been followed. There's a hint until the puzzle
// is solved, so a limit on the length of such a list is a limit on the moves to a win.
spec fn follows_hints(puzzle: Puzzle, rounds: [Round]) -> Bool {
  rounds.size > 0 and every i in 1..rounds.size { follows_hint(puzzle, rounds[i - 1], rounds[i]) }
}

spec fn follows_hint(puzzle: Puzzle, before: Round, after: Round) -> Bool {
  move = after.played.last() else return false
  gets_closer(puzzle, before, move)
    and after.played == before.played + [move]
    and can_follow(before.pitch, [move])
    and leads_to(before.pitch, [move], after.pitch)
}

// Hints take no more moves than any win that's in sight, which includes every win in one or two.
pub proof fn hints_take_no_longer(puzzle: Puzzle, rounds: [Round], route: [Move]) {
  require follows_hints(puzzle, rounds) and is_in_sight(puzzle, rounds[0].pitch, route)
  claim rounds.size - 1 <= route.size
  decreases rounds.size

  if rounds.size == 1 { return }
  prove every best: List<Move> {
    if is_best_in_sight(puzzle, rounds[0].pitch, best) and best.first() == rounds[1].played.last() {
      rounds.size - 1 <= best.size
    }
  } by {
    rest_is_in_sight(puzzle, rounds[0].pitch, best, rounds[1].pitch)
    hints_take_no_longer(puzzle, rounds[1..], best[1..])
  }
}

pub proof fn hints_make_par(puzzle: Puzzle, rounds: [Round]) {
  require follows_hints(puzzle, rounds) and rounds[0].pitch == puzzle.start
  claim if par_route(puzzle) returns route { rounds.size - 1 <= route.size } by {
    hints_take_no_longer(puzzle, rounds, par_route(puzzle))
  }
}

// If the player had this layout after `at` moves, as they did after all of them, then within that
// many hints there's a win in sight.
pub proof fn hints_bring_a_win_in_sight(puzzle: Puzzle, rounds: [Round], at: Size) {
  require follows_hints(puzzle, rounds)
    and rounds.size > at
    and is_same_canopy(rounds[0].pitch, puzzle.start)
  require at <= rounds[0].played.size
    and layout_after(puzzle.start.pegs, rounds[0].played[..at]) == rounds[0].pitch.pegs
  claim any i in 0..=at {
    any route: List<Move> { is_in_sight(puzzle, rounds[i].pitch, route) }
  }

  decreases at

  start_is_in_sight(puzzle, rounds[0].pitch)
  if any route: List<Move> { is_in_sight(puzzle, rounds[0].pitch, route) } { return }
  prove follows_hint(puzzle, rounds[0], rounds[1])
  prove every earlier in 0..at {
    if layout_after(puzzle.start.pegs, rounds[0].played[..earlier]) == rounds[1].pitch.pegs {
      any i in 0..=earlier {
        any route: List<Move> { is_in_sight(puzzle, rounds[1..][i].pitch, route) }
      }
    }
  } by {
    hints_bring_a_win_in_sight(puzzle, rounds[1..], earlier)
  }
}

pub proof fn start_is_in_sight(puzzle: Puzzle, pitch: Pitch) {
  require is_same_canopy(pitch, puzzle.start)
  claim if pitch.pegs == puzzle.start.pegs { is_in_sight(puzzle, pitch, puzzle.plan) }
}

proof fn rest_is_in_sight(puzzle: Puzzle, pitch: Pitch, route: [Move], next: Pitch) {
  require route.size > 0 and is_in_sight(puzzle, pitch, route) and leads_to(pitch, [route[0]], next)
  claim is_in_sight(puzzle, next, route[1..])

  splits_at_first_move(pitch, route, next)
}

// A shortest win is empty just when the puzzle is solved, and otherwise begins with a real move.
pub proof fn sets_off(puzzle: Puzzle, pitch: Pitch, route: [Move]) {
  require is_best_in_sight(puzzle, pitch, route)
  claim route.is_empty() == covers_poles(puzzle, pitch.shape)
  claim if route.first() is some(move) {
    can_follow(pitch, [move]) and pitch.pegs[move.peg] != move.to
  }

  has_one_shape(pitch)
  prove if covers_poles(puzzle, pitch.shape) { is_in_sight(puzzle, pitch, []) }
  if route.first() is some(move) and pitch.pegs.get(move.peg) == move.to {
    rest_is_in_sight(puzzle, pitch, route, pitch)
  }
}

// Each pitch is where its route leads, and each route is so many of the choices.
pub spec fn are_routes(
  start: Pitch,
  choices: [Move],
  moves: Int,
  entries: [(Pitch, List<Move>)],
) -> Bool {
  every entry in entries {
    can_follow(start, entry.1)
      and leads_to(start, entry.1, entry.0)
      and entry.1.size == moves
      and every move in entry.1 { choices.has(move) }
  }
}

pub spec fn none_solves(puzzle: Puzzle, start: Pitch, seen: Set<List<Hole>>) -> Bool {
  every end: Pitch {
    if is_same_canopy(end, start) and seen.has(end.pegs) { not covers_poles(puzzle, end.shape) }
  }
}

// Every route of at most so many of the choices ends in a layout that's been seen.
pub spec fn is_all_seen(start: Pitch, choices: [Move], moves: Int, seen: Set<List<Hole>>) -> Bool {
  every route: List<Move> {
    if route.size <= moves
        and can_follow(start, route)
        and (every move in route { choices.has(move) }) {
      seen.has(layout_after(start.pegs, route))
    }
  }
}

// Each of these moves from the layout is refused, or leads to one that's been seen.
pub spec fn is_explored(
  start: Pitch,
  layout: [Hole],
  moves: [Move],
  seen: Set<List<Hole>>,
) -> Bool {
  every move in moves {
    if move.peg < layout.size
        and can_stand(start.web, start.wind, layout.with_item_at(move.peg, move.to)) {
      seen.has(layout.with_item_at(move.peg, move.to))
    }
  }
}

pub proof fn sees_one_move_further(
  start: Pitch,
  choices: [Move],
  moves: Int,
  before: Set<List<Hole>>,
  seen: Set<List<Hole>>,
) {
  require moves >= 0 and is_all_seen(start, choices, moves, before)
  require every layout in before {
    seen.has(layout) and is_explored(start, layout, choices, seen)
  }

  claim every route: List<Move> {
    if route.size <= moves + 1
        and can_follow(start, route)
        and (every move in route { choices.has(move) }) {
      seen.has(layout_after(start.pegs, route))
    }
  }
}

// Once every layout that's been seen is explored, no route can get out of them.
pub proof fn nothing_was_missed(start: Pitch, choices: [Move], seen: Set<List<Hole>>) {
  require seen.has(start.pegs)
    and every layout in seen { is_explored(start, layout, choices, seen) }
  claim every route: List<Move> {
    if can_follow(start, route) and (every move in route { choices.has(move) }) {
      seen.has(layout_after(start.pegs, route))
    }
  } by {
    ends_in_seen(start, route, choices, seen)
  }
}

proof fn ends_in_seen(start: Pitch, route: [Move], choices: [Move], seen: Set<List<Hole>>) {
  require can_follow(start, route) and every move in route { choices.has(move) }
  require seen.has(start.pegs)
  require every layout in seen { is_explored(start, layout, choices, seen) }
  claim seen.has(layout_after(start.pegs, route))

  if route.size > 0 { ends_in_seen(start, route[..route.size - 1], choices, seen) }
}
