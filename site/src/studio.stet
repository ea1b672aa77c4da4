// Keeps the poster that's being made, and its history. Every change comes through `change_to`, so
// each is saved and can be undone.
import storage
import extra/undo { History }
import ./patterns { Pattern }
import ./poster { Poster, Shape, untucked }
import ./samples { Sample }
import ./selection

// Many small changes in a row, which are undone together.
pub type Burst = typing | sliding | nudging

var opening = opening_poster()
live saved = storage.slot("poster", @opening, on.outside_change: forget_history())
pub live poster = @saved.value
pub live strips = @poster.strips()

// Whether there's a selected strip, and it's tucked.
pub live is_selected_tucked =
  selection.strip is some(place) and @strips.get(place)?.is_tucked == true

var history = History<Poster>.new(max_steps: 200)
var burst: Burst? = none
pub live can_step_back = @history.can_undo()
pub live can_step_forward = @history.can_redo()

fn opening_poster() -> Poster {
  (width, height) = Window.size()
  (shape, tape_width) = if width < height { (Shape.tall, 52) } else { (Shape.wide, 60) }
  tangle = untucked(Pattern.tangle.strokes(shape))
  Poster { text: Sample.lunch.text, shape, tape_width }.with_strips(tangle)
}

pub fn change_to(changed: Poster, part_of: Burst? = none) {
  if changed == @poster { return }

  // A drag is worked out from the tape as it was when it was pressed.
  if changed.strips() != @strips or changed.tape_width != @poster.tape_width {
    selection.drop_drag()
  }

  if part_of is none or part_of != @burst { @history.record(@poster) }
  @burst = part_of
  @saved.set(changed)
}

pub fn end_burst() { @burst = none }

pub fn step_back() {
  selection.clear()
  @saved.read_again()
  var earlier = copy @poster
  if @history.undo(edit earlier) { @saved.set(earlier) }
  end_burst()
}

pub fn step_forward() {
  selection.clear()
  @saved.read_again()
  var later = copy @poster
  if @history.redo(edit later) { @saved.set(later) }
  end_burst()
}

// Once another tab has changed the poster, Undo here would erase that tab's work. A tab may hear of
// that late, so a step either way first reads the poster again.
fn forget_history() {
  selection.clear()
  @history.clear()
  end_burst()
}
