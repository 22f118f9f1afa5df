// The moves that are counted, in order, each with a button that strikes it out.
import icons { Icon }
import ./commands
import ./field { Move }
import ./game
import ./words { move_name, short_move_name }

// In pixels, and past the end of any list.
const far_down = 1_000_000_000

pub view MoveList() {
  var shown = List<Move>()

  // The `follow` attribute won't do, since it jumps to the end as Tab nears it, hiding the focus.
  task show_new_move {
    restart on game.round.played

    played = game.round.played
    if played.size > @shown.size and played.last() != @shown.last() {
      Window.scroll("move-list", 0, far_down)
    }

    @shown = played
  }

  <div id="move-list" tabindex="-1">
    if game.round.played.is_empty() { <p>"Your moves will be listed here."</p> }
    // Without the role, Safari doesn't tell a screen reader that a list with no markers is one.
    <ol role="list" aria-label="Your moves">
      for at, move in game.round.played key at { <ListedMove at={at} move={move}/> }
    </ol>
  </div>
}

view ListedMove(at: Size, move: Move) {
  <li>
    <span class="ordinal">"{at + 1}"</span>
    <span class="short" aria-hidden="true">{short_move_name(move)}</span>
    <span id="move-{at}" class="sr-only">{move_name(move)}</span>
    <button
      id="strike-{at}"
      aria-label="Strike out move {at + 1}"
      aria-describedby="move-{at}"
      on.click={strike_out(at)}
      // The focus stays in the list, so a held key would otherwise strike out move after move.
      on.keydown.enter={if event.repeat { event.prevent_default() }}
    >
      <Icon name={icons.x}/>
    </button>
  </li>
}

fn strike_out(at: Size) {
  if not commands.strike_out(at) { return }
  left = game.round.moves()
  Window.focus(if left == 0 { "undo" } else { "strike-{min(at, left - 1)}" })
}
