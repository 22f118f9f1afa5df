// The count of moves, and the buttons that take them back.
import icons { Icon }
import ./game
import ./hand
import ./logbook

pub view Controls() {
  <section class="controls" aria-label="Moves">
    <p class="score">
      <span>
        <strong id="moves">{game.round.moves}</strong> if game.round.moves == 1 {
          " move"
        } else {
          " moves"
        }
      </span>
      <span id="par">
        if logbook.best_at(game.campsite) is some(best) { "Best {best} · " }
        "Par {game.puzzle.par()}"
      </span>
    </p>
    <div class="buttons">
      <button
        disabled={not game.history.can_undo()}
        on.click={
          hand.put_back()
          game.undo_move()
        }
      >
        <Icon name={icons.undo_2}/>"Undo"
      </button>
      <button
        disabled={not game.history.can_redo()}
        on.click={
          hand.put_back()
          game.redo_move()
        }
      >
        <Icon name={icons.redo_2}/>"Redo"
      </button>
      <button
        disabled={game.round.moves == 0}
        on.click={
          hand.put_back()
          game.start_over()
        }
      >
        <Icon name={icons.rotate_ccw}/>"Restart"
      </button>
      <button
        disabled={game.is_solved}
        on.click={
          hand.put_back()
          game.ask_for_hint()
        }
      >
        <Icon name={icons.lightbulb}/>"Hint"
      </button>
    </div>
  </section>
}
