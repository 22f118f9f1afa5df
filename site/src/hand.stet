// The peg that the player is holding. Nothing counts as a move until it's put down.
import ./field { Hole, Move }
import ./game
import ./sound

// `is_pickup` is true while a press has done no more than lift a peg. The peg then stays in the
// hand when the press ends, so that a second click can place it.
data Press { pointer: Int, is_pickup: Bool }

// The peg that's held, and the hole that it's over.
pub var held: Move? = none
var press: Press? = none

// The shape on show, which is the one that putting the peg down would give.
pub live shape = match @held {
  some(move) => game.round.pitch.shape_after(move)
  none => game.round.pitch.shape
}

// The move that the page is commenting on, and what's wrong with it.
pub live attempt = if @held is none { game.refused } else { @held }
pub live refusal = if @attempt is some(move) { game.round.pitch.refusal(move) } else { none }

pub fn is_holding(peg: Int) -> Bool { @held is some(move) and move.peg == peg }

pub fn pick_up(peg: Size) {
  if game.is_solved { return }
  game.forget_refusal()
  @held = Move { peg, to: game.round.pitch.pegs[peg] }
  @press = none
  Window.focus("peg-{peg}")
}

pub fn put_back() {
  @held = none
  @press = none
}

pub fn put_down() {
  move = @held else return
  put_back()
  if move.to == game.round.pitch.pegs[move.peg] { return }
  game.play(move)
  sound_outcome()
}

fn sound_outcome() {
  if game.refused is not none {
    sound.creak()
  } else if game.is_solved {
    sound.chime()
  } else if @shape.tightest(game.puzzle.start.web.ropes) is some(rope) {
    sound.twang(F64(@shape.length(rope)) / F64(rope.limit))
  }
}

pub fn nudge(east: Int, south: Int) {
  if @held is some(move) { aim(move.to.shifted(east, south)) }
}

// With no hole to aim at, the peg hovers over its own.
fn aim(hole: Hole?) {
  move = @held else return
  @held = Move { ..move, to: hole else game.round.pitch.pegs[move.peg] }
}

fn peg_in(hole: Hole?) -> Size? { game.round.pitch.pegs.find(try hole) }

pub fn pointer_down(pointer: Int, hole: Hole?) {
  if @press is some(first) and first.pointer != pointer { return }
  if peg_in(hole) is some(peg) and not is_holding(peg) {
    pick_up(peg)
    @press = Press { pointer, is_pickup: true }
  } else if @held is not none {
    aim(hole)
    @press = Press { pointer, is_pickup: false }
  }
}

pub fn pointer_move(pointer: Int, hole: Hole?) {
  match @press {
    // A click on another peg would pick that one up, so hovering there doesn't aim at its hole.
    none => aim(if peg_in(hole) is none { hole } else { none })
    some(press) if press.pointer == pointer and hole != @held?.to => {
      aim(hole)
      @press = Press { pointer, is_pickup: false }
    }
    else => {}
  }
}

pub fn pointer_up(pointer: Int) {
  if @press is some(press) and press.pointer == pointer {
    if press.is_pickup { @press = none } else { put_down() }
  }
}
