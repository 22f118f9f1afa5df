// Why the search for a hint finds a solution if there's one to find. None of this runs.
import ./advice { has_no_way_on, is_campers }
import ./field { Hole, Move }
import ./pitch { Pitch, can_follow, can_stand, has_one_shape, is_same_canopy, layout_after }
import ./puzzle { Puzzle, covers_poles, leads_to }

pub spec fn is_route(start: Pitch, route: [Move], end: Pitch) -> Bool {
  can_follow(start, route) and leads_to(start, route, end) and sets_off(start, route)
}

// The first move, if there is one, takes its peg to another hole.
pub spec fn sets_off(start: Pitch, route: [Move]) -> Bool {
  if route.first() is some(move) { start.pegs.get(move.peg) != move.to } else { true }
}

// No layout that's been seen since the start solves the puzzle.
pub spec fn none_solves(puzzle: Puzzle, start: Pitch, seen: Set<List<Hole>>) -> Bool {
  every end: Pitch {
    if is_same_canopy(end, start) and end.pegs != start.pegs and seen.has(end.pegs) {
      not covers_poles(puzzle, end.shape)
    }
  }
}

// Each of these moves from the layout is refused, or leads to one that's been seen.
pub spec fn is_explored(
  start: Pitch,
  layout: [Hole],
  moves: [Move],
  seen: Set<List<Hole>>,
) -> Bool {
  every move in moves {
    if move.peg < layout.size
        and can_stand(start.web, start.wind, layout.with_item_at(move.peg, move.to)) {
      seen.has(layout.with_item_at(move.peg, move.to))
    }
  }
}

// Once every layout that's been seen is explored, no route can get out of them.
pub proof fn nothing_was_missed(
  puzzle: Puzzle,
  start: Pitch,
  choices: [Move],
  seen: Set<List<Hole>>,
) {
  require every move: Move { choices.has(move) == is_campers(puzzle, move) }
  require seen.has(start.pegs) and none_solves(puzzle, start, seen)
  require every layout in seen { is_explored(start, layout, choices, seen) }
  claim has_no_way_on(puzzle, start)

  has_one_shape(start)
  prove every route: List<Move> {
    if can_follow(start, route) and (every move in route { choices.has(move) }) {
      seen.has(layout_after(start.pegs, route))
    }
  } by {
    ends_in_seen(start, route, choices, seen)
  }
}

proof fn ends_in_seen(start: Pitch, route: [Move], choices: [Move], seen: Set<List<Hole>>) {
  require can_follow(start, route) and every move in route { choices.has(move) }
  require seen.has(start.pegs)
  require every layout in seen { is_explored(start, layout, choices, seen) }
  claim seen.has(layout_after(start.pegs, route))

  if route.size > 0 { ends_in_seen(start, route[..route.size - 1], choices, seen) }
}
