// The puzzle that's being played.
import router
import extra/undo
import ./campsite { Campsite }
import ./field { Move }
import ./logbook
import ./puzzle { Puzzle }
import ./round { Round }
import ./stop { Stop }

// This is chosen once, so that solving it doesn't whisk the player on to the next.
var default_stop = logbook.first_unsolved()
pub live requested = Stop.parse(router.query("site"), router.query("wild")) else @default_stop

pub var stop = @requested
pub var campsite = @stop.campsite()
pub var puzzle = puzzle_at(@campsite)
pub var round = Round(@puzzle.start)
pub var history = undo.History<Round>.new()

// The latest move, if it was refused.
pub var refused: Move? = none

pub live is_solved = @puzzle.is_solved_by(@round.pitch)

fn puzzle_at(site: Campsite) -> Puzzle { site.puzzle() else panic("a campsite breaks the rules") }

pub fn open_requested() {
  if @stop == @requested { return }
  @stop = @requested
  @campsite = @stop.campsite()
  @puzzle = puzzle_at(@campsite)
  @round = Round(@puzzle.start)
  @history.clear()
  forget_refusal()
}

pub fn play(move: Move) {
  before = copy @round
  @refused = if @round.play(move) is none { none } else { move }
  if @round == before { return }
  @history.record(before)
  if @is_solved and @stop is :trail(_) { logbook.record(@campsite, @round.moves) }
}

pub fn undo_move() {
  forget_refusal()
  @history.undo(edit @round)
}

pub fn redo_move() {
  forget_refusal()
  @history.redo(edit @round)
}

pub fn start_over() {
  forget_refusal()
  @history.record(replace(edit @round, Round(@puzzle.start)))
}

pub fn forget_refusal() { @refused = none }
