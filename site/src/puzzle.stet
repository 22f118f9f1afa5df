// A puzzle is a pitch to start from, and poles to bring its marked knots over.
import ./field { Move }
import ./pitch { Pitch, can_follow, layout_after, move_order_never_matters }
import ./shape { Shape, is_close }

// A knot is over its pole when it's within this many tenths of a pace.
pub const pole_reach = 2

// A pole has no position of its own. It stands where its knot is in `goal`, and the moves of `plan`
// lead there from `start`. So every target comes from a layout that can be reached.
pub type Puzzle {
  pub readonly start: Pitch,
  pub readonly plan: List<Move>,
  pub readonly goal: Pitch,
  pub readonly marked: List<Size>,
}
  claim @start.after(@plan) == some(@goal)
  claim can_follow(@start, @plan) and leads_to(@start, @plan, @goal)
  claim every knot in @marked { @start.web.peg_count <= knot < @start.web.ties.size }
  claim any knot in @marked { not is_close(@start.shape, @goal.shape, knot, pole_reach) }

// `end` is the same canopy as `start`, in the same wind, with its pegs where the plan leaves them.
pub spec fn leads_to(start: Pitch, plan: [Move], end: Pitch) -> Bool {
  end.web == start.web and end.wind == start.wind and end.pegs == layout_after(start.pegs, plan)
}

pub spec fn can_be_set(start: Pitch, plan: [Move], marked: [Size]) -> Bool {
  can_follow(start, plan)
    and (every knot in marked { start.web.peg_count <= knot < start.web.ties.size })
    and any goal: Pitch {
      leads_to(start, plan, goal)
        and any knot in marked { not is_close(start.shape, goal.shape, knot, pole_reach) }
    }
}

// Gives none if the plan has a move that's refused, a mark isn't on a knot, or the puzzle would be
// solved before it began.
pub fn Puzzle.set(take start: Pitch, take plan: List<Move>, take marked: List<Size>) -> Puzzle? {
  claim (result is not none) == can_be_set(old start, old plan, old marked)
  claim if result is some(puzzle) {
    puzzle.start == old start and puzzle.plan == old plan and puzzle.marked == old marked
  }

  goal = try start.after(plan)

  // `can_be_set` speaks of any pitch that the plan leads to, and they all have this one's shape.
  prove every end: Pitch {
    if leads_to(start, plan, end) { end.shape == goal.shape }
  } by {
    // The two have the same pegs and wind.
    move_order_never_matters(end, goal)
  }

  if not marked.all(knot => start.web.peg_count <= knot < start.web.ties.size) { return none }
  if marked.all(knot => start.shape.is_close_to(goal.shape, knot, pole_reach)) { return none }
  Puzzle { start, plan, goal, marked }
}

pub fn Puzzle.is_over_pole(self, shape: Shape, knot: Int) -> Bool {
  // The 2 is the fifth of a pace that the player is promised.
  claim result == is_close(shape, @goal.shape, knot, 2)

  shape.is_close_to(@goal.shape, knot, pole_reach)
}

pub fn Puzzle.is_solved_by(self, pitch: Pitch) -> Bool {
  claim result == covers_poles(self, pitch.shape)

  @marked.all(knot => @is_over_pole(pitch.shape, knot))
}

pub spec fn covers_poles(puzzle: Puzzle, shape: Shape) -> Bool {
  every knot in puzzle.marked { is_close(shape, puzzle.goal.shape, knot, pole_reach) }
}

pub spec fn solves(puzzle: Puzzle, start: Pitch, route: [Move]) -> Bool {
  can_follow(start, route) and any end: Pitch {
    leads_to(start, route, end) and covers_poles(puzzle, end.shape)
  }
}

pub proof fn every_puzzle_is_solved_by_its_plan(puzzle: Puzzle) {
  claim not covers_poles(puzzle, puzzle.start.shape)
  claim puzzle.start.after(puzzle.plan) is some(end) and covers_poles(puzzle, end.shape)
  claim puzzle.plan.size > 0

  // With no moves, the goal would have the start's shape, so the puzzle would start solved.
  if puzzle.plan.is_empty() { move_order_never_matters(puzzle.start, puzzle.goal) }
}

// Three stars for par, two for up to twice par, and one for finishing at all.
pub fn stars_for(moves: Int, par: Int) -> Int {
  claim 1 <= result <= 3 and (result == 3) == (moves <= par)
  claim if par >= 0 { (result == 1) == (moves > 2 * par) }

  if moves <= par { 3 } else if moves <= 2 * par { 2 } else { 1 }
}

// A hint on a hike costs the third star, and no other.
pub fn stars_for_win(moves: Int, par: Int, is_helped: Bool) -> Int {
  claim (result == 3) == (moves <= par and not is_helped)
  claim if moves > par { result == stars_for(moves, par) } else { 2 <= result <= 3 }

  min(stars_for(moves, par), if is_helped { 2 } else { 3 })
}

// So a better result never costs the player a star.
pub proof fn fewer_moves_never_earn_less(fewer: Size, more: Size, par: Size) {
  require fewer <= more
  claim stars_for(fewer, par) >= stars_for(more, par)
}
