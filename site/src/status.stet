// The line that says what has just happened, or what to do next.
import ./field { Move }
import ./game
import ./hand
import ./puzzle { stars_for_win }
import ./stars { Stars }
import ./words { explain, explain_snag, hole_name, letter, verdict }

const warning = "A hint here costs the third star. Ask again to take it."

// The offer of a hint stands just while its warning is in the status line.
tested claim game.is_hint_offered == (@message == warning)

live message = {
  if game.snag is some(snag) {
    explain_snag(snag, game.puzzle)
  } else if hand.attempt is some(move) and hand.refusal is some(refusal) {
    opening = if hand.held is none { "Refused." } else { "Not there." }
    "{opening} {explain(refusal, game.puzzle, game.round.pitch.shape_after(move))}"
  } else if hand.held is some(move) {
    holding_message(move)
  } else if game.is_solved {
    verdict(game.round.moves(), game.par, game.is_helped)
  } else if game.is_hint_offered {
    warning
  } else if game.hint is some(move) {
    hint_message(move)
  } else {
    "Drag a peg to another hole, or tap the peg and then the hole."
  }
}

fn holding_message(move: Move) -> Text {
  if move.to == game.round.pitch.pegs[move.peg] {
    "Put peg {letter(move.peg)} in any lit hole. A knot's label says how much of the way it will follow."
  } else {
    "Peg {letter(move.peg)} is over {hole_name(move.to)}. Put it in any lit hole."
  }
}

fn hint_message(move: Move) -> Text {
  opening = "The camper would move peg {letter(move.peg)}"
  if game.hint_level == :peg { return "{opening} next. Ask again to see where." }
  "{opening} to {hole_name(move.to)}."
}

pub view Status() {
  is_refusal = hand.refusal is not none or game.snag is not none

  <div class="banner" class.refused={is_refusal} class.solved={game.is_solved}>
    if game.is_solved {
      <div class="award">
        <Stars count={stars_for_win(game.round.moves(), game.par, game.is_helped)}/>
      </div>
    }
    <p id="status" role="status">{@message}</p>
    if game.is_solved {
      <a class="button primary" href={game.next_stop.address()}>"Next site"</a>
    }
  </div>
}
