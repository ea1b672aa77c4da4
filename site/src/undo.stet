// What each way of asking for Undo or Redo does.
import widgets/shortcuts { keys_of }
import ./pen
import ./selection
import ./studio

pub type Request = undo | redo

// A request comes from a button, from the keys outside the text field, or from inside that field,
// by the keys or by the browser's own command.
type Way = button | keys | field

// `step` goes back or forward in the history. It ends the selection, even with no step to take.
type Effect = drop_stroke | drop_drag | step | nothing

// `has_step` is whether the history goes any further the way that's asked for.
table effect_of(
  request: Request,
  way: Way,
  is_drawing: Bool,
  is_dragging: Bool,
  has_step: Bool,
) -> Effect {
  :undo | :keys or :field | true | _    | _     => :drop_stroke
  :undo | _               | _    | true | _     => :drop_drag
  _     | :field          | _    | _    | false => :nothing
  _     | _               | _    | _    | _     => :step
}

// The buttons are disabled unless these hold.
pub live can_undo = studio.can_step_back or selection.drag is not none
pub live can_redo = studio.can_step_forward

pub fn press_button(request: Request) { ask(request, :button) }

// The field's own history knows nothing of the words that the page puts there, and would mix older
// ones into them. So these keys are read here, since a shortcut's listener leaves them to a field.
pub fn take_over_keys(event: KeyEvent) {
  keys = keys_of(event) else return
  request: Request = match keys {
    "mod+z" => :undo
    "mod+shift+z" | "mod+y" => :redo
    else => return
  }

  event.prevent_default()
  ask(request, if event.in_text_field { :field } else { :keys })
}

// The browser's menus reach the field's history too.
pub fn take_over_command(event: TextEvent) {
  request = command_of(event) else return
  event.prevent_default()
  ask(request, :field)
}

// A script's command can't be stopped, so the field has to ignore the text that it leaves.
pub fn is_command(event: TextEvent) -> Bool { command_of(event) is not none }

fn command_of(event: TextEvent) -> Request? {
  match event.input_type {
    "historyUndo" => :undo
    "historyRedo" => :redo
    else => none
  }
}

fn ask(request: Request, way: Way) {
  (is_drawing, is_dragging) = (not pen.stroke.is_empty(), selection.drag is not none)
  has_step = if request == :undo { studio.can_step_back } else { studio.can_step_forward }
  match effect_of(request, way, is_drawing, is_dragging, has_step) {
    :drop_stroke => pen.abandon()
    :drop_drag => selection.drop_drag()
    :step => if request == :undo { studio.step_back() } else { studio.step_forward() }
    :nothing => {}
  }
}
