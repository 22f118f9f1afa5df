// The puzzle that's being played.
import extra/undo
import ./campsite { Campsite }
import ./field { Move }
import ./puzzle { Puzzle }
import ./round { Round }
import ./trail { campsites }

pub var campsite = campsites[0]
pub var puzzle = puzzle_at(@campsite)
pub var round = Round(@puzzle.start)
pub var history = undo.History<Round>.new()

// The latest move, if it was refused.
pub var refused: Move? = none

pub live is_solved = @puzzle.is_solved_by(@round.pitch)

fn puzzle_at(site: Campsite) -> Puzzle { site.puzzle() else panic("a campsite breaks the rules") }

pub fn play(move: Move) {
  before = copy @round
  @refused = if @round.play(move) is none { none } else { move }
  if @round != before { @history.record(before) }
}

pub fn undo_move() {
  forget_refusal()
  @history.undo(edit @round)
}

pub fn redo_move() {
  forget_refusal()
  @history.redo(edit @round)
}

pub fn start_over() {
  forget_refusal()
  @history.record(replace(edit @round, Round(@puzzle.start)))
}

pub fn forget_refusal() { @refused = none }
