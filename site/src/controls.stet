// The count and the list of moves, and the buttons that take them back.
import icons { Icon }
import ./commands { Action }
import ./game
import ./move_list { MoveList }

pub view Controls() {
  <section class="controls" aria-label="Moves">
    <p class="score">
      <span>
        <strong id="moves">{game.round.moves()}</strong> if game.round.moves() == 1 {
          " move"
        } else {
          " moves"
        }
      </span>
      <span id="par">
        if game.best is some(best) { "Best {best} · " }
        "Par {game.par}"
      </span>
    </p>
    <div class="buttons">
      <Control does={:undo} icon={icons.undo_2} label="Undo"/>
      <Control does={:redo} icon={icons.redo_2} label="Redo"/>
      <Control does={:restart} icon={icons.rotate_ccw} label="Restart"/>
      <Control does={:hint} icon={icons.lightbulb} label="Hint"/>
    </div>
    <MoveList/>
  </section>
}

view Control(does: Action, icon: icons.Drawing, label: Str) {
  <button
    id={does.name}
    disabled={not commands.is_available(does)}
    on.click={commands.perform(does)}
  >
    <Icon name={icon}/>{label}
  </button>
}
