// The puzzle that's being played.
import ./campsite { Campsite }
import ./field { Move }
import ./puzzle { Puzzle }
import ./round { Round }
import ./trail { campsites }

pub var campsite = campsites[0]
pub var puzzle = puzzle_at(@campsite)
pub var round = Round(@puzzle.start)

// The latest move, if it was refused.
pub var refused: Move? = none

pub live is_solved = @puzzle.is_solved_by(@round.pitch)

fn puzzle_at(site: Campsite) -> Puzzle { site.puzzle() else panic("a campsite breaks the rules") }

pub fn play(move: Move) {
  @refused = if @round.play(move) is none { none } else { move }
}

pub fn forget_refusal() { @refused = none }
