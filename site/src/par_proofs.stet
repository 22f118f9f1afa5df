// Why the search for a shortest win misses none. None of this runs.
import ./field { Hole, Move }
import ./pitch { Pitch, can_follow, is_same_canopy, layout_after }
import ./puzzle { Puzzle, covers_poles, leads_to, solves }
import ./wins_proofs { changes }

pub spec fn is_shortest(puzzle: Puzzle, start: Pitch, route: [Move]) -> Bool {
  solves(puzzle, start, route) and every other: List<Move> {
    if solves(puzzle, start, other) { other.size >= route.size }
  }
}

pub spec fn can_reach_within(
  layouts: [List<Hole>],
  start: Pitch,
  route: [Move],
  moves: Int,
) -> Bool {
  route.size <= moves and can_follow(start, route) and layouts.has(layout_after(start.pegs, route))
}

// A route moves no more pegs than it has moves.
proof fn changes_few(pegs: [Hole], route: [Move]) {
  claim changes(layout_after(pegs, route), pegs, pegs.size) <= route.size

  if route.size > 0 { changes_few(pegs, route[..route.size - 1]) }
}

proof fn after_first_move(pegs: [Hole], route: [Move]) {
  require route.size > 0 and route[0].peg < pegs.size
  claim layout_after(pegs, route)
    == layout_after(pegs.with_item_at(route[0].peg, route[0].to), route[1..])

  if route.size > 1 { after_first_move(pegs, route[..route.size - 1]) }
}

pub proof fn splits_at_first_move(start: Pitch, route: [Move], next: Pitch) {
  require route.size > 0 and can_follow(start, [route[0]]) and leads_to(start, [route[0]], next)
  claim layout_after(start.pegs, route) == layout_after(next.pegs, route[1..])
  claim can_follow(start, route) == can_follow(next, route[1..])

  // The two routes pass through the same layouts, so one can be followed just when the other can.
  prove every i in 0..route.size {
    layout_after(start.pegs, route[..i + 1]) == layout_after(next.pegs, route[1..][..i])
  }
}

pub proof fn stays_in_reach(start: Pitch, route: [Move]) {
  require route.size > 0 and can_follow(start, route)
  claim can_follow(start, [route[0]])
  claim changes(
    layout_after(start.pegs, route),
    start.pegs.with_item_at(route[0].peg, route[0].to),
    start.pegs.size,
  ) < route.size

  after_first_move(start.pegs, route)
  changes_few(start.pegs.with_item_at(route[0].peg, route[0].to), route[1..])
}

// Every win that's short enough ends in one of the layouts.
pub proof fn none_is_missed(puzzle: Puzzle, start: Pitch, layouts: [List<Hole>], moves: Int) {
  require every end: Pitch {
    if is_same_canopy(end, start) {
      layouts.has(end.pegs)
        == (covers_poles(puzzle, end.shape)
          and changes(end.pegs, start.pegs, start.pegs.size) <= moves)
    }
  }

  claim every route: List<Move> {
    if route.size <= moves and solves(puzzle, start, route) {
      can_reach_within(layouts, start, route, moves)
    }
  } by {
    changes_few(start.pegs, route)
  }
}
