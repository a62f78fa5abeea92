// What the keyboard's shortcuts and the top bar's buttons do.
import widgets/shortcuts
import widgets/toasts
import ./changes
import ./dialogs
import ./navigation

pub type Command = search | new_note | write | rename | merge | retrace | go_on | undo | redo | help

pub live all = [
  shortcuts.Command { id: Command.search, label: "Search", keys: "/" },
  shortcuts.Command { id: Command.new_note, label: "Begin a note", keys: "n" },
  shortcuts.Command { id: Command.write, label: "Edit this note", keys: "e" },
  shortcuts.Command { id: Command.rename, label: "Rename it", keys: "r" },
  shortcuts.Command { id: Command.merge, label: "Merge it", keys: "m" },
  shortcuts.Command { id: Command.retrace, label: "Step back along the trail", keys: "," },
  shortcuts.Command { id: Command.go_on, label: "Step forward again", keys: "." },
  shortcuts.Command { id: Command.undo, label: "Undo", keys: "mod+z" },
  shortcuts.Command { id: Command.redo, label: "Redo", keys: "mod+shift+z" },
  shortcuts.Command { id: Command.help, label: "Help", keys: "?" },
]

pub fn run(command: Command) {
  match command {
    :search => Window.focus("finder")
    :new_note => dialogs.open(:new_note)
    :write => navigation.start_editing(navigation.open_note else return)
    :rename => dialogs.open(:rename(navigation.open_note else return))
    :merge => dialogs.open(:merge(navigation.open_note else return, none))
    :retrace => navigation.move_along_trail(-1)
    :go_on => navigation.move_along_trail(1)
    :undo => if changes.undo() is some(change) { toasts.show("Undid {change}.") }
    :redo => if changes.redo() is some(change) { toasts.show("Redid {change}.") }
    :help => dialogs.open(:help)
  }
}
