// Follows the pointer while it draws. A stroke joins the poster only when it's finished.
import ./geometry { Vector }
import ./poster { Point, Stroke, moves_on }
import ./replay
import ./studio

pub var stroke: Stroke = []

// One pointer draws at a time, so that a second finger or a resting palm is ignored.
var pointer: Int? = none

pub fn press(event: PointerEvent) {
  if event.button != 0 or (@pointer else event.id) != event.id { return }
  replay.finish()
  @pointer = event.id
  @stroke = [point_of(event)]
}

pub fn move(event: PointerEvent) {
  point = point_of(event)
  if @pointer == event.id and moves_on(@stroke, point) { @stroke.push(point) }
}

pub fn lift(event: PointerEvent) {
  if @pointer != event.id { return }
  if studio.poster.is_worth_laying(@stroke) { studio.add_stroke(@stroke) }
  abandon()
}

pub fn abandon() {
  @pointer = none
  @stroke = []
}

fn point_of(event: PointerEvent) -> Point {
  on_screen = Vector { x: event.width, y: event.height }
  studio.poster.shape.point_stretched_from(on_screen, Vector { x: event.x, y: event.y })
}
