// The peg that the player is holding. Nothing counts as a move until it's put down.
import ./field { Hole, Move }
import ./game
import ./sound

// A press is `lifting` while it has done no more than lift a peg. If it ends then, the peg stays in
// the hand, `hovering`, so that a second click can place it.
type Stage = lifting | dragging | hovering
data Carrier { pointer: Int, stage: Stage }

// The peg that's held, and the hole that it's over.
pub var held: Move? = none

// The one pointer that the peg follows, or none while the keys have it.
var carrier: Carrier? = none

// The shape on show, which is the one that putting the peg down would give.
pub live shape = match @held {
  some(move) => game.round.pitch.shape_after(move)
  none => game.round.pitch.shape
}

// The move that the page is commenting on, and what's wrong with it.
pub live attempt = if @held is none { game.refused } else { @held }
pub live refusal = if @attempt is some(move) { game.round.pitch.refusal(move) } else { none }

pub fn is_holding(peg: Int) -> Bool { @held is some(move) and move.peg == peg }

pub fn pick_up(peg: Size) {
  if game.is_solved { return }
  game.note_peg_in_hand()
  @held = Move { peg, to: game.round.pitch.pegs[peg] }
  @carrier = none
  Window.focus("peg-{peg}")
}

pub fn put_back() {
  @held = none
  @carrier = none
}

pub fn put_down() {
  move = @held else return
  put_back()
  if move.to == game.round.pitch.pegs[move.peg] { return }
  game.play(move)
  sound_outcome()
}

fn sound_outcome() {
  if game.refused is not none {
    sound.creak()
  } else if game.is_solved {
    sound.chime()
  } else if @shape.tightest(game.puzzle.start.web.ropes) is some(rope) {
    sound.twang(F64(@shape.length(rope)) / F64(rope.limit))
  }
}

pub fn nudge(east: Int, south: Int) {
  if @carrier?.stage == some(:hovering) { @carrier = none }
  if @held is some(move) { aim(move.to.shifted(east, south)) }
}

// With no hole to aim at, the peg hovers over its own.
fn aim(hole: Hole?) {
  move = @held else return
  game.note_peg_in_hand()
  @held = Move { ..move, to: hole else game.round.pitch.pegs[move.peg] }
}

fn peg_in(hole: Hole?) -> Size? { game.round.pitch.pegs.find(try hole) }

// Gives none for any pointer but the one that's carrying the peg.
fn stage_of(pointer: Int) -> Stage? {
  if @carrier is some(carrier) and carrier.pointer == pointer { carrier.stage } else { none }
}

// A fresh press takes the peg over, unless another pointer is still pressing it.
pub fn pointer_down(pointer: Int, hole: Hole?) {
  if @carrier is some(first) and first.pointer != pointer and first.stage != :hovering { return }
  if peg_in(hole) is some(peg) and not is_holding(peg) {
    pick_up(peg)
    @carrier = Carrier { pointer, stage: :lifting }
  } else if @held is not none {
    aim(hole)
    @carrier = Carrier { pointer, stage: :dragging }
  }
}

pub fn pointer_move(pointer: Int, hole: Hole?) {
  stage = stage_of(pointer) else return
  if stage == :hovering {
    // A click on another peg would pick that one up, so hovering there doesn't aim at its hole.
    aim(if peg_in(hole) is none { hole } else { none })
  } else if hole != @held?.to {
    aim(hole)
    @carrier = Carrier { pointer, stage: :dragging }
  }
}

pub fn pointer_up(pointer: Int) {
  match stage_of(pointer) {
    some(:lifting) => @carrier = Carrier { pointer, stage: :hovering }
    some(:dragging) => put_down()
    else => {}
  }
}

pub fn pointer_cancel(pointer: Int) {
  if stage_of(pointer) is not none { put_back() }
}
