// The keys that undo and redo a change to the design.
import widgets/shortcuts
import ./studio

type Command = undo | redo

const commands = [
  shortcuts.Command { id: Command.undo, label: "Undo", keys: "mod+z" },
  shortcuts.Command { id: Command.redo, label: "Redo", keys: "mod+shift+z" },
]

var listener = shortcuts.Listener()

pub fn press(key: KeyEvent) {
  command = @listener.press(key, commands) else return
  match command {
    :undo => studio.undo_step()
    :redo => studio.redo_step()
  }
}
