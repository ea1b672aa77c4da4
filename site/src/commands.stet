// Each way that a control changes the poster, apart from typing.
import ./arrange
import ./patterns { Pattern }
import ./poster { Poster, Shape, Strip, Stroke, TapeWidth, tuck_switched, untucked }
import ./samples { Sample }
import ./selection
import ./studio
import ./themes { Theme }

pub fn use_sample(sample: Sample) {
  studio.change_to(Poster { ..studio.poster, text: sample.text })
}

pub fn add_stroke(stroke: Stroke) { set_strips(studio.strips + untucked([stroke])) }

pub fn clear_tape() {
  selection.clear()
  set_strips([])
}

pub fn use_pattern(pattern: Pattern) {
  selection.clear()
  set_strips(untucked(pattern.strokes(studio.poster.shape, seed: u64(Random.below(1_000_000)))))
}

pub fn reverse_strip() {
  place = selection.strip else return
  replace_strip(place, [studio.strips[place].stroke.reversed()])
}

pub fn nudge_strip(dx: Int, dy: Int) {
  place = selection.strip else return
  stroke = arrange.moved(studio.strips[place].stroke, studio.poster.shape, dx, dy)
  strips = arrange.replaced(studio.strips, place, [stroke])
  studio.change_to(studio.poster.with_strips(strips), part_of: :nudging)
}

pub fn switch_tuck() {
  place = selection.strip else return
  studio.change_to(tuck_switched(studio.poster, place))
}

pub fn remove_strip() {
  place = selection.strip else return
  selection.clear()
  replace_strip(place, [])
}

// Swaps the selected strip with the one that's `step` later, and keeps it selected.
pub fn reorder_strip(step: Int) {
  place = selection.strip else return
  set_strips(arrange.swapped(studio.strips, place, place + step))
  selection.set(place + step)
}

pub fn replace_strip(place: Int, pieces: [Stroke]) {
  set_strips(arrange.replaced(studio.strips, place, pieces))
}

fn set_strips(strips: [Strip]) { studio.change_to(studio.poster.with_strips(strips)) }

pub fn set_theme(theme: Theme) { studio.change_to(Poster { ..studio.poster, theme }) }
pub fn set_shape(shape: Shape) { studio.change_to(studio.poster.reshaped(shape)) }
pub fn set_width(tape_width: TapeWidth) { studio.change_to(Poster { ..studio.poster, tape_width }) }

pub fn show_small_print(is_on: Bool) {
  studio.change_to(Poster { ..studio.poster, has_small_print: is_on })
}

pub fn turn_tickets_upright(is_on: Bool) {
  studio.change_to(Poster { ..studio.poster, has_upright_tickets: is_on })
}

pub fn slide_width(tape_width: TapeWidth) {
  studio.change_to(Poster { ..studio.poster, tape_width }, part_of: :sliding)
}
