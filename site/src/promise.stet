// What each leg of a hike promises, and the check that a puzzle has to pass to be that leg.
import ./field { Hole, Move }
import ./leg { LegNumber, par_of_leg }
import ./par { par_of }
import ./par_proofs { none_is_missed }
import ./pitch { Pitch, can_stand, layout_after }
import ./promise_proofs { fails_if_hurried, runs_out_of_pegs }
import ./puzzle { Puzzle, solves }
import ./wins { winning_layouts }

// This is about every series of moves, through any holes.
pub spec fn is_as_promised(puzzle: Puzzle, leg: LegNumber) -> Bool {
  match leg {
    1 => has_par(puzzle, 2)
    2 => has_par(puzzle, 3)
    3 => has_par(puzzle, 4) and every route: List<Move> {
      if is_win_in(puzzle, route, 4) { fails_in_some_order(puzzle, route) }
    }
    else => has_par(puzzle, 5) and every route: List<Move> {
      if is_win_in(puzzle, route, 5) { moves_a_peg_twice(route) }
    }
  }
}

pub spec fn is_win_in(puzzle: Puzzle, route: [Move], moves: Int) -> Bool {
  solves(puzzle, puzzle.start, route) and route.size == moves
}

spec fn has_par(puzzle: Puzzle, par: Int) -> Bool {
  (any route: List<Move> { is_win_in(puzzle, route, par) }) and every route: List<Move> {
    if solves(puzzle, puzzle.start, route) { route.size >= par }
  }
}

// In some other order, one of the same moves is refused, or they don't win.
pub spec fn fails_in_some_order(puzzle: Puzzle, route: [Move]) -> Bool {
  any other: List<Move> {
    is_permutation(other, route) and not solves(puzzle, puzzle.start, other)
  }
}

pub spec fn moves_a_peg_twice(route: [Move]) -> Bool {
  any later in 0..route.size {
    any earlier in 0..later { route[earlier].peg == route[later].peg }
  }
}

// It asks a little more of legs 3 and 4 than they promise, so that it needn't list every win.
pub fn keeps_promise(puzzle: Puzzle, leg: LegNumber) -> Bool {
  claim if result { is_as_promised(puzzle, leg) }

  par = par_of_leg(leg)
  if par_of(puzzle) != par { return false }
  match leg {
    3 => every_win_has_to_wait(puzzle, par)
    4 => has_few_pegs(puzzle)
    else => true
  }
}

fn has_few_pegs(puzzle: Puzzle) -> Bool {
  claim every route: List<Move> {
    if result and is_win_in(puzzle, route, 5) { moves_a_peg_twice(route) }
  } by {
    if result and is_win_in(puzzle, route, 5) { runs_out_of_pegs(puzzle.start, route) }
  }

  puzzle.start.pegs.size < 5
}

fn every_win_has_to_wait(puzzle: Puzzle, moves: Int) -> Bool {
  claim every route: List<Move> {
    if result and is_win_in(puzzle, route, moves) { fails_in_some_order(puzzle, route) }
  }

  start = puzzle.start
  layouts = winning_layouts(puzzle, start.pegs, moves)
  if not layouts.all(layout => has_to_wait(start, layout)) { return false }
  proof none_is_missed(puzzle, start, layouts, moves)
  prove every route: List<Move> {
    if is_win_in(puzzle, route, moves) { fails_in_some_order(puzzle, route) }
  } by {
    if is_win_in(puzzle, route, moves) { fails_if_hurried(puzzle, route) }
  }

  true
}

// Some peg would be refused if it went first to its hole in this layout.
pub spec fn is_waiting(start: Pitch, layout: [Hole]) -> Bool {
  any peg, to in layout {
    peg < start.pegs.size
      and to != start.pegs[peg]
      and not can_stand(start.web, start.wind, start.pegs.with_item_at(peg, to))
  }
}

fn has_to_wait(start: Pitch, layout: [Hole]) -> Bool {
  claim result == is_waiting(start, layout)

  for peg, to in layout {
    if start.refusal(Move { peg, to }) is not none { return true }
  }

  false
}
