// What the keyboard can do, wherever the focus is.
import widgets/shortcuts { Command, Listener }
import ./playback
import ./rules/outline { EntryId }
import ./selection
import ./views/outline_tools
import ./workspace

pub type Action = undo | redo | list_again | remove | play | help

pub const all: List<Command<Action>> = [
  Command { id: :undo, label: "Undo", keys: "mod+z" },
  Command { id: :redo, label: "Redo", keys: "mod+shift+z" },
  Command { id: :list_again, label: "List an entry again", keys: "mod+d" },
  Command { id: :remove, label: "Remove an entry", keys: "delete" },
  Command { id: :play, label: "Play or pause the lap", keys: "mod+enter" },
  Command { id: :help, label: "How it works", keys: "?" },
]

pub var shows_help = false

var listener = Listener()

pub fn set_help(is_shown: Bool) { @shows_help = is_shown }

// The outline hears a key before the page does, and passes the row that has the focus.
pub fn press(key: KeyEvent, focused: EntryId? = none) {
  pressed = @listener.press(key, all) else return
  key.stop_propagation()

  // The focus goes on to the next row, so holding Delete would remove one after another.
  if pressed is :remove and key.repeat { return }
  if pressed is :list_again | :remove and focused is not none { selection.pick_entry(focused) }
  match pressed {
    :undo => workspace.undo_change()
    :redo => workspace.redo_change()
    :list_again => outline_tools.repeat_picked()
    :remove => outline_tools.remove_picked()
    :play => playback.toggle()
    :help => set_help(true)
  }
}
