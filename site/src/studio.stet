// The poster that's being made, and each way of changing it. Every change is saved, and can be
// undone.
import storage
import extra/undo { History }
import ./arrange
import ./edits { edit_between }
import ./patterns { Pattern }
import ./poster { Poster, Shape, Strip, Stroke, TapeWidth, untucked }
import ./samples { Sample }
import ./selection
import ./themes { Theme }

// Many small changes in a row, which are undone together.
type Burst = typing | sliding | nudging

var opening = opening_poster()
live saved = storage.slot("poster", @opening, on.outside_change: forget_history())
pub live poster = @saved.value

// Whether there's a selected strip, and it's tucked.
pub live is_selected_tucked = selection.strip is some(place) and @poster.tucked.has(place)

pub var history = History<Poster>.new(max_steps: 200)
pub live can_undo = @history.can_undo() or selection.drag is not none
var burst: Burst? = none
var has_just_added_text = false

fn opening_poster() -> Poster {
  (width, height) = Window.size()
  (shape, tape_width) = if width < height { (Shape.tall, 52) } else { (Shape.wide, 60) }
  Poster { text: Sample.lunch.text, strokes: Pattern.tangle.strokes(shape), shape, tape_width }
}

pub fn type_text(text: Str) {
  if text == @poster.text { return }

  // What was just typed isn't in the history yet, so erasing has to start a step of its own.
  typed = edit_between(@poster.text, text)
  if typed.erases and @has_just_added_text { end_burst() }
  @has_just_added_text = typed.adds
  change_to(Poster { ..@poster, text }, part_of: :typing)
}

pub fn use_sample(sample: Sample) { change_to(Poster { ..@poster, text: sample.text }) }

pub fn add_stroke(stroke: Stroke) { set_strips(@poster.strips() + untucked([stroke])) }

pub fn clear_tape() {
  selection.clear()
  set_strips([])
}

pub fn use_pattern(pattern: Pattern) {
  selection.clear()
  set_strips(untucked(pattern.strokes(@poster.shape, seed: u64(Random.below(1_000_000)))))
}

pub fn reverse_strip() {
  place = selection.strip else return
  replace_strip(place, [@poster.strokes[place].reversed()])
}

pub fn nudge_strip(dx: Int, dy: Int) {
  place = selection.strip else return
  path = arrange.moved(@poster.strokes[place], @poster.shape, dx, dy)
  strips = arrange.replaced(@poster.strips(), place, [path])
  change_to(@poster.with_strips(strips), part_of: :nudging)
}

pub fn switch_tuck() {
  place = selection.strip else return
  change_to(arrange.tuck_switched(@poster, place))
}

pub fn remove_strip() {
  place = selection.strip else return
  selection.clear()
  replace_strip(place, [])
}

// Swaps the selected strip with the one that's `step` later, and keeps it selected.
pub fn reorder_strip(step: Int) {
  place = selection.strip else return
  set_strips(arrange.swapped(@poster.strips(), place, place + step))
  selection.set(place + step)
}

pub fn replace_strip(place: Int, pieces: [Stroke]) {
  set_strips(arrange.replaced(@poster.strips(), place, pieces))
}

fn set_strips(strips: [Strip]) { change_to(@poster.with_strips(strips)) }

pub fn set_theme(theme: Theme) { change_to(Poster { ..@poster, theme }) }
pub fn set_shape(shape: Shape) { change_to(@poster.reshaped(shape)) }
pub fn set_width(tape_width: TapeWidth) { change_to(Poster { ..@poster, tape_width }) }
pub fn show_small_print(is_on: Bool) { change_to(Poster { ..@poster, has_small_print: is_on }) }

pub fn turn_tickets_upright(is_on: Bool) {
  change_to(Poster { ..@poster, has_upright_tickets: is_on })
}

pub fn slide_width(tape_width: TapeWidth) {
  change_to(Poster { ..@poster, tape_width }, part_of: :sliding)
}

fn change_to(changed: Poster, part_of: Burst? = none) {
  if changed == @poster { return }

  // A drag is worked out from the tape as it was when it was pressed.
  if changed.strips() != @poster.strips() or changed.tape_width != @poster.tape_width {
    selection.drop_drag()
  }

  if part_of is none or part_of != @burst { @history.record(@poster) }
  @burst = part_of
  @saved.set(changed)
}

pub fn end_burst() { @burst = none }

pub fn undo() {
  if selection.drag is not none { return selection.drop_drag() }

  selection.clear()
  @saved.read_again()
  var earlier = copy @poster
  if @history.undo(edit earlier) { @saved.set(earlier) }
  end_burst()
}

pub fn redo() {
  selection.clear()
  @saved.read_again()
  var later = copy @poster
  if @history.redo(edit later) { @saved.set(later) }
  end_burst()
}

// Once another tab has changed the poster, Undo here would erase that tab's work. A tab may hear of
// that late, so Undo and Redo first read the poster again.
fn forget_history() {
  selection.clear()
  @history.clear()
  end_burst()
}
