// The line that says what has just happened, or what to do next.
import ./game
import ./hand
import ./words { explain, hole_name, letter }

live message = {
  if hand.attempt is some(move) and hand.refusal is some(refusal) {
    opening = if hand.held is none { "Refused." } else { "Not there." }
    "{opening} {explain(refusal, game.puzzle, game.round.pitch.shape_after(move))}"
  } else if hand.held is some(move) {
    "Peg {letter(move.peg)} is over {hole_name(move.to)}. Put it in any lit hole."
  } else if game.is_solved {
    "Every marked knot is over its pole. Supper is served!"
  } else {
    "Drag a peg to another hole, or tap the peg and then the hole."
  }
}

pub view Status() {
  <p id="status" role="status" class.refused={hand.refusal is not none}>{@message}</p>
}
