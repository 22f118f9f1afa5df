// Why a puzzle that passes the check for leg 3 or 4 keeps its promise. None of this runs.
import ./field { Hole, Move }
import ./pitch { Pitch, can_follow, can_stand, layout_after }
import ./promise { fails_in_some_order, is_waiting, moves_a_peg_twice }
import ./puzzle { Puzzle }

// A peg that ends somewhere new was moved there.
proof fn was_moved_there(pegs: [Hole], route: [Move], peg: Size) {
  require peg < pegs.size and layout_after(pegs, route)[peg] != pegs[peg]
  claim any move in route {
    move.peg == peg and move.to == layout_after(pegs, route)[peg]
  }

  if route.size > 0 and route[route.size - 1].peg != peg {
    was_moved_there(pegs, route[..route.size - 1], peg)
  }
}

// The move that had to wait is refused if it's brought to the front.
pub proof fn fails_if_hurried(puzzle: Puzzle, route: [Move]) {
  require is_waiting(puzzle.start, layout_after(puzzle.start.pegs, route))
  claim fails_in_some_order(puzzle, route)

  start = puzzle.start
  end = layout_after(start.pegs, route)
  prove every peg in 0..start.pegs.size {
    if end[peg] != start.pegs[peg] {
      any move in route { move.peg == peg and move.to == end[peg] }
    }
  } by {
    if end[peg] != start.pegs[peg] { was_moved_there(start.pegs, route, peg) }
  }

  prove every at, move in route {
    if move.peg < start.pegs.size
        and not can_stand(start.web, start.wind, start.pegs.with_item_at(move.peg, move.to)) {
      fails_in_some_order(puzzle, route)
    }
  } by {
    hurried = [move] + route[..at] + route[at + 1..]
    prove is_permutation(hurried, route)
    prove if move.peg < start.pegs.size {
      layout_after(start.pegs, hurried[..1]) == start.pegs.with_item_at(move.peg, move.to)
    }
  }
}

// Five moves can't each have a peg of their own if there are only four.
pub proof fn runs_out_of_pegs(start: Pitch, route: [Move]) {
  require can_follow(start, route) and route.size == 5 and start.pegs.size < 5
  claim moves_a_peg_twice(route)

  prove [route[0].peg, route[1].peg, route[2].peg, route[3].peg, route[4].peg].all(peg => peg < 4)
}
