// What the buttons and the keyboard's shortcuts do.
import router
import widgets/shortcuts { Command }
import ./game
import ./hand
import ./sound

pub type Action = undo | redo | restart | hint | put_back | next_site | mute | help

pub const all: List<Command<Action>> = [
  Command { id: :put_back, label: "Put the peg back", keys: "escape" },
  Command { id: :undo, label: "Undo", keys: "mod+z" },
  Command { id: :redo, label: "Redo", keys: "mod+shift+z" },
  Command { id: :restart, label: "Restart", keys: "r" },
  Command { id: :hint, label: "Hint", keys: "h" },
  Command { id: :next_site, label: "Next site, once solved", keys: "n" },
  Command { id: :mute, label: "Mute", keys: "m" },
  Command { id: :help, label: "How to play", keys: "?" },
]

pub var shows_help = false
var listener = shortcuts.Listener()

pub fn is_available(chosen: Action) -> Bool {
  match chosen {
    :undo => game.history.can_undo()
    :redo => game.history.can_redo()
    :restart => game.round.moves() > 0
    :hint => not game.is_solved
    :put_back => hand.held is not none
    :next_site => game.is_solved
    :mute | :help => true
  }
}

pub fn perform(chosen: Action) {
  if chosen != :mute { hand.put_back() }
  match chosen {
    :undo => game.undo_move()
    :redo => game.redo_move()
    :restart => game.start_over()
    :hint => game.ask_for_hint()
    :put_back => {}
    :next_site => router.push(game.next_stop.address())
    :mute => sound.toggle()
    :help => @shows_help = true
  }
}

// Returns false if the strike is refused, and then a held peg stays in the hand.
pub fn strike_out(at: Size) -> Bool {
  if not game.strike(at) { return false }
  hand.put_back()
  if game.is_solved { sound.chime() }
  true
}

pub fn press(event: KeyEvent) {
  available = all.filter(command => is_available(command.id))
  chosen = @listener.press(event, available) else return

  // Holding a key runs through the moves, but mustn't flip Mute back or give more of a hint away.
  if not event.repeat or chosen is :undo | :redo { perform(chosen) }
}

pub fn close_help() { @shows_help = false }
