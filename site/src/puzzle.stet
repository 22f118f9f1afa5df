// A puzzle is a pitch to start from, and poles to bring its marked knots over.
import ./field { Move }
import ./pitch { Pitch }
import ./shape { Shape, is_close }

// A knot is over its pole when it's within this many tenths of a pace.
pub const pole_reach = 2

// A pole has no position of its own. It stands where its knot is in `goal`, and the moves of `plan`
// lead there from `start`. So every target comes from a layout that can be reached.
pub type Puzzle {
  pub readonly start: Pitch,
  pub readonly plan: List<Move>,
  pub readonly goal: Pitch,
  pub readonly marked: List<Size>,
}
  claim @start.after(@plan) == some(@goal)
  claim every knot in @marked { @start.web.peg_count <= knot < @start.web.ties.size }
  claim any knot in @marked { not is_close(@start.shape, @goal.shape, knot, pole_reach) }

// Gives none if the plan has a move that's refused, a mark isn't on a knot, or the puzzle would be
// solved before it began.
pub fn Puzzle.set(take start: Pitch, take plan: List<Move>, take marked: List<Size>) -> Puzzle? {
  goal = try start.after(plan)
  if not marked.all(knot => start.web.peg_count <= knot < start.web.ties.size) { return none }
  if marked.all(knot => start.shape.is_near(goal.shape, knot, pole_reach)) { return none }
  Puzzle { start, plan, goal, marked }
}

pub fn Puzzle.par(self) -> Int { @plan.size }

pub fn Puzzle.is_over_pole(self, shape: Shape, knot: Int) -> Bool {
  shape.is_near(@goal.shape, knot, pole_reach)
}

pub fn Puzzle.is_solved_by(self, pitch: Pitch) -> Bool {
  claim result == covers_poles(self, pitch.shape)

  @marked.all(knot => @is_over_pole(pitch.shape, knot))
}

spec fn covers_poles(puzzle: Puzzle, shape: Shape) -> Bool {
  every knot in puzzle.marked { is_close(shape, puzzle.goal.shape, knot, pole_reach) }
}

pub proof fn every_puzzle_can_be_solved_in_par(puzzle: Puzzle) {
  claim not covers_poles(puzzle, puzzle.start.shape)
  claim puzzle.start.after(puzzle.plan) is some(end) and covers_poles(puzzle, end.shape)
}

// Three stars for par, two for up to twice par, and one for finishing at all.
pub fn stars_for(moves: Int, par: Int) -> Int {
  if moves <= par { 3 } else if moves <= 2 * par { 2 } else { 1 }
}
