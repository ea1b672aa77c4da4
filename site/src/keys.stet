// The keyboard's shortcuts.
import widgets/shortcuts { Command, Listener }
import ./pen
import ./selection
import ./studio

type Shortcut = undo | redo

const commands = [
  Command { id: Shortcut.undo, label: "Undo", keys: "mod+z" },
  Command { id: Shortcut.redo, label: "Redo", keys: "mod+shift+z" },
  Command { id: Shortcut.redo, label: "Redo", keys: "mod+y" },
]

var listener = Listener()

pub fn press(event: KeyEvent) {
  if event.key == "Escape" {
    pen.abandon()
    selection.clear()
  }

  shortcut = @listener.press(event, commands) else return
  match shortcut {
    :undo if not pen.stroke.is_empty() => pen.abandon()
    :undo => studio.undo()
    :redo => studio.redo()
  }
}
