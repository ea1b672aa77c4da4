// The keyboard's shortcuts, and the browser's own commands for Undo and Redo.
import browser
import widgets/shortcuts { Command, Listener }
import ./pen
import ./selection
import ./studio
import ./tools

type Shortcut = undo | redo | remove | nudge(dx: Int, dy: Int)

const commands: List<Command<Shortcut>> = [
  Command { id: Shortcut.undo, label: "Undo", keys: "mod+z" },
  Command { id: Shortcut.redo, label: "Redo", keys: "mod+shift+z" },
  Command { id: Shortcut.redo, label: "Redo", keys: "mod+y" },
]

// A Mac laptop's delete key is Backspace.
const strip_commands = [
  Command { id: Shortcut.remove, label: "Remove", keys: "delete" },
  Command { id: Shortcut.remove, label: "Remove", keys: "backspace" },
]

const move_commands = [
  Command { id: Shortcut.nudge(-10, 0), label: "Move left", keys: "left" },
  Command { id: Shortcut.nudge(10, 0), label: "Move right", keys: "right" },
  Command { id: Shortcut.nudge(0, -10), label: "Move up", keys: "up" },
  Command { id: Shortcut.nudge(0, 10), label: "Move down", keys: "down" },
  Command { id: Shortcut.nudge(-1, 0), label: "Move a little left", keys: "shift+left" },
  Command { id: Shortcut.nudge(1, 0), label: "Move a little right", keys: "shift+right" },
  Command { id: Shortcut.nudge(0, -1), label: "Move a little up", keys: "shift+up" },
  Command { id: Shortcut.nudge(0, 1), label: "Move a little down", keys: "shift+down" },
]

// These controls have their own uses for the keys above. An open menu takes Escape too.
const open_menu = "[role=menu]"
const controls_with_keys = "textarea, input[type=range], [aria-haspopup], [role=menu]"

var listener = Listener()

pub fn press(event: KeyEvent) {
  if event.key == "Escape" {
    pen.abandon()
    if selection.drag is not none {
      selection.drop_drag()
    } else if not is_in(event, open_menu) {
      selection.clear()
    }
  }

  is_for_strip = selection.strip is not none and not is_in(event, controls_with_keys)
  var available = copy commands
  if is_for_strip { available.extend(strip_commands) }
  if is_for_strip and tools.tool == :move { available.extend(move_commands) }

  // The listener would leave Undo and Redo to a text field. But the field's own history knows
  // nothing of the words that the page puts there, and would mix older ones into them.
  shortcut = @listener.press(KeyEvent { ..event, in_text_field: false }, available) else return
  run(shortcut, event.in_text_field)
}

// The browser's menus reach that history too.
pub fn take_over_command(event: TextEvent) {
  shortcut = command_of(event) else return
  event.prevent_default()
  run(shortcut, event.in_text_field)
}

// A script's command can't be stopped, so the field has to ignore the text that it leaves.
pub fn is_command(event: TextEvent) -> Bool { command_of(event) is not none }

fn command_of(event: TextEvent) -> Shortcut? {
  match event.input_type {
    "historyUndo" => :undo
    "historyRedo" => :redo
    else => none
  }
}

fn run(shortcut: Shortcut, is_in_field: Bool) {
  match shortcut {
    :undo if not pen.stroke.is_empty() => pen.abandon()
    // In the field, nothing happens while the button is disabled.
    :undo if is_in_field and not studio.can_undo => {}
    :redo if is_in_field and not studio.history.can_redo() => {}
    :undo => studio.undo()
    :redo => studio.redo()
    :remove => studio.remove_strip()
    :nudge(dx, dy) => studio.nudge_strip(dx, dy)
  }
}

fn is_in(event: KeyEvent, selector: Str) -> Bool {
  target = browser.event_of(event.handle)?.target?.as<browser.Element>() else return false
  target.closest(selector) is not none
}
