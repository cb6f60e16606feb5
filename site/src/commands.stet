// The keyboard shortcuts.
import browser
import widgets/shortcuts
import ./game { Game }

pub type Command = turn | flip | undo | redo | cancel

pub const commands: List<shortcuts.Command<Command>> = [
  shortcuts.Command { id: :turn, label: "Turn the tile (or right-click)", keys: "r" },
  shortcuts.Command { id: :flip, label: "Flip the tile", keys: "f" },
  shortcuts.Command { id: :undo, label: "Undo", keys: "mod+z" },
  shortcuts.Command { id: :redo, label: "Redo", keys: "mod+shift+z" },
  shortcuts.Command { id: :cancel, label: "Cancel a drag", keys: "escape" },
]

// Turning and flipping go to the lock that was last pointed at or given the focus.
pub fn Command.run(self, edit game: Game) {
  side = game.aim.side
  match self {
    :turn => game.turn(side)
    :flip => game.flip(side)
    :undo => game.undo()
    :redo => game.redo()
    :cancel => game.cancel()
  }
}

// This listens to the whole document, since a mouse can point at a board that hasn't the focus.
pub view Shortcuts(edit game: Game) {
  var listener = shortcuts.Listener()

  fn hear(event: KeyboardEvent) {
    key = KeyEvent {
      key: event.key,
      code: event.code,
      shift: event.shift_key,
      ctrl: event.ctrl_key,
      alt: event.alt_key,
      meta: event.meta_key,
    }

    command = @listener.press(key, commands) else return
    event.prevent_default()
    command.run(edit @game)
  }

  <div hidden on.mount={document.on_keydown(event => hear(event))}></div>
}
