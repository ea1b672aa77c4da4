// The keyboard's shortcuts.
import browser
import widgets/shortcuts { Command, Listener }
import ./pen
import ./selection
import ./studio

type Shortcut = undo | redo | remove

const commands: List<Command<Shortcut>> = [
  Command { id: Shortcut.undo, label: "Undo", keys: "mod+z" },
  Command { id: Shortcut.redo, label: "Redo", keys: "mod+shift+z" },
  Command { id: Shortcut.redo, label: "Redo", keys: "mod+y" },
]

const strip_commands = [Command { id: Shortcut.remove, label: "Remove", keys: "delete" }]

// These controls have their own uses for the arrows, Delete and Escape.
const controls_with_keys = "textarea, input[type=range], [aria-haspopup], [role=menu]"

var listener = Listener()

pub fn press(event: KeyEvent) {
  is_for_strip = selection.strip is not none and not is_for_a_control(event)
  if event.key == "Escape" {
    pen.abandon()
    if is_for_strip { selection.clear() }
  }

  available = if is_for_strip { commands + strip_commands } else { commands }
  shortcut = @listener.press(event, available) else return
  match shortcut {
    :undo if not pen.stroke.is_empty() => pen.abandon()
    :undo => studio.undo()
    :redo => studio.redo()
    :remove => studio.remove_strip()
  }
}

fn is_for_a_control(event: KeyEvent) -> Bool {
  target = browser.event_of(event.handle)?.target?.as<browser.Element>() else return false
  target.closest(controls_with_keys) is not none
}
