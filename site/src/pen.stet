// Follows the pointer while it draws. A stroke joins the poster only when it's finished.
import browser
import ./commands
import ./geometry { Vector }
import ./poster { Point, Stroke, moves_on }
import ./replay
import ./studio

pub var stroke: Stroke = []

// One pointer draws at a time, so that a second finger or a resting palm is ignored.
var pointer: Int? = none

pub fn press(event: PointerEvent) {
  if event.button != 0 or (@pointer else event.id) != event.id { return }
  replay.finish()
  @pointer = event.id
  @stroke = [point_of(event)]
}

pub fn move(event: PointerEvent) {
  if @pointer != event.id { return }
  for step in steps_of(event) {
    point = point_of(step)
    if moves_on(@stroke, point) { @stroke.push(point) }
  }
}

// A busy page hears several moves as one. Without the ones between, a quick loop would get corners.
fn steps_of(event: PointerEvent) -> List<PointerEvent> {
  native = browser.event_of(event.handle)?.as<browser.PointerEvent>() else return [event]
  if not native.supports("getCoalescedEvents") { return [event] }

  (left, top) = (event.client_x - event.x, event.client_y - event.y)
  steps = native.get_coalesced_events()
  steps.map(step => PointerEvent { ..event, x: step.client_x - left, y: step.client_y - top })
    + [event]
}

pub fn lift(event: PointerEvent) {
  if @pointer != event.id { return }
  if studio.poster.is_worth_laying(@stroke) { commands.add_stroke(@stroke) }
  abandon()
}

pub fn abandon() {
  @pointer = none
  @stroke = []
}

fn point_of(event: PointerEvent) -> Point {
  on_screen = Vector { x: event.width, y: event.height }
  studio.poster.shape.point_stretched_from(on_screen, Vector { x: event.x, y: event.y })
}
