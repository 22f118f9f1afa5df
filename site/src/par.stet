// Finds the fewest moves that can win, using any holes.
import ./field { Hole, Move, columns, rows }
import ./par_proofs {
  can_reach_within, is_shortest, none_is_missed, splits_at_first_move, stays_in_reach,
}
import ./pitch { Pitch, can_follow, layout_after }
import ./puzzle { Puzzle, leads_to, solves }
import ./wins { differences, winning_layouts }

pub fn par_of(puzzle: Puzzle) -> Int {
  // Par can always be made, and can never be beaten.
  claim any route: List<Move> { solves(puzzle, puzzle.start, route) and route.size == result }
  claim every route: List<Move> {
    if solves(puzzle, puzzle.start, route) { route.size >= result }
  }

  par_route(puzzle).size
}

// A shortest win from the start. That's the camper's plan, unless there's a short cut.
pub fn par_route(puzzle: Puzzle) -> List<Move> {
  claim is_shortest(puzzle, puzzle.start, result)

  shortest_win(puzzle, puzzle.start, puzzle.plan.size - 1) else puzzle.plan
}

// Gives none if every win would take more than `limit` moves.
pub fn shortest_win(puzzle: Puzzle, pitch: Pitch, limit: Int) -> List<Move>? {
  require pitch.web == puzzle.start.web and pitch.wind == puzzle.start.wind
  claim if result is some(route) { is_shortest(puzzle, pitch, route) and route.size <= limit }
  claim every route: List<Move> {
    if result is none and solves(puzzle, pitch, route) { route.size > limit }
  }

  for moves in 0..=limit {
    layouts = winning_layouts(puzzle, pitch.pegs, moves)
    proof none_is_missed(puzzle, pitch, layouts, moves)
    if route_to(layouts, pitch, moves) is some(route) { return route }
  }

  none
}

// A way to one of these layouts in at most so many moves. A move changes only one peg, so it's
// tried only if it leaves few enough of them out of place.
fn route_to(layouts: [List<Hole>], pitch: Pitch, moves: Int) -> List<Move>? {
  require moves >= 0
  proved require every layout in layouts { layout.size == pitch.pegs.size }
  claim if result is some(route) {
    can_reach_within(layouts, pitch, route, moves)
      and any end: Pitch { leads_to(pitch, route, end) }
  }

  claim every route: List<Move> {
    if result is none { not can_reach_within(layouts, pitch, route, moves) }
  }

  if layouts.has(pitch.pegs) { return some([]) }
  for peg in 0..pitch.pegs.size {
    for at in 0..columns * rows {
      invariant every route: List<Move> {
        if can_reach_within(layouts, pitch, route, moves) {
          route.size > 0
            and route[0].peg >= peg
            and (route[0].peg > peg or route[0].to.y * columns + route[0].to.x >= at)
        }
      }

      to = Hole(at % columns, at / columns)
      var pegs = copy pitch.pegs
      pegs[peg] = to
      in_reach = layouts.filter(layout => differences(layout, pegs) < moves)
      move = Move { peg, to }
      prove every route: List<Move> {
        if route.first() == move and can_reach_within(layouts, pitch, route, moves) {
          in_reach.has(layout_after(pitch.pegs, route)) and can_follow(pitch, [move])
        }
      } by {
        stays_in_reach(pitch, route)
      }

      if in_reach.is_empty() { continue }
      next = pitch.after([move]) else continue
      prove every route: List<Move> {
        if route.first() == move {
          can_reach_within(in_reach, pitch, route, moves)
            == can_reach_within(in_reach, next, route[1..], moves - 1)
        }
      } by {
        splits_at_first_move(pitch, route, next)
      }

      if route_to(in_reach, next, moves - 1) is some(rest) { return [move] + rest }
    }
  }

  none
}
