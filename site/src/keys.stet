// The keyboard's shortcuts. Those for Undo and Redo are in undo.stet.
import browser
import widgets/shortcuts { Command, Listener }
import ./commands
import ./pen
import ./selection
import ./tools
import ./undo

type Shortcut = remove | nudge(dx: Int, dy: Int)

// A Mac laptop's delete key is Backspace.
const strip_keys = [
  Command { id: Shortcut.remove, label: "Remove", keys: "delete" },
  Command { id: Shortcut.remove, label: "Remove", keys: "backspace" },
]

const move_keys = [
  Command { id: Shortcut.nudge(-10, 0), label: "Move left", keys: "left" },
  Command { id: Shortcut.nudge(10, 0), label: "Move right", keys: "right" },
  Command { id: Shortcut.nudge(0, -10), label: "Move up", keys: "up" },
  Command { id: Shortcut.nudge(0, 10), label: "Move down", keys: "down" },
  Command { id: Shortcut.nudge(-1, 0), label: "Move a little left", keys: "shift+left" },
  Command { id: Shortcut.nudge(1, 0), label: "Move a little right", keys: "shift+right" },
  Command { id: Shortcut.nudge(0, -1), label: "Move a little up", keys: "shift+up" },
  Command { id: Shortcut.nudge(0, 1), label: "Move a little down", keys: "shift+down" },
]

// These controls have their own uses for the keys above. An open menu takes Escape too.
const open_menu = "[role=menu]"
const controls_with_keys = "textarea, input[type=range], [aria-haspopup], [role=menu]"

var listener = Listener()

pub fn press(event: KeyEvent) {
  if event.key == "Escape" {
    pen.abandon()
    if selection.drag is not none {
      selection.drop_drag()
    } else if not is_in(event, open_menu) {
      selection.clear()
    }
  }

  undo.take_over_keys(event)
  if selection.strip is none or is_in(event, controls_with_keys) { return }

  var available = strip_keys.list()
  if tools.tool == :move { available.extend(move_keys) }
  shortcut = @listener.press(event, available) else return
  match shortcut {
    :remove => commands.remove_strip()
    :nudge(dx, dy) => commands.nudge_strip(dx, dy)
  }
}

fn is_in(event: KeyEvent, selector: Str) -> Bool {
  target = browser.event_of(event.handle)?.target?.as<browser.Element>() else return false
  target.closest(selector) is not none
}
