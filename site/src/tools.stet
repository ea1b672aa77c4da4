// Which tool is chosen, and what the pointer does with it.
import widgets/toasts
import ./arrange
import ./bend
import ./commands
import ./geometry { Vector }
import ./pen
import ./picking
import ./replay
import ./ruler { Ruler }
import ./selection { Drag }
import ./studio

pub table Tool | label: Str {
  draw         | "Draw"
  move         | "Move"
  bend         | "Bend"
  cut          | "Cut"
}

// Until the pointer has gone this many pixels, it's only selecting. A finger is the less steady.
const mouse_slack = 3.0
const finger_slack = 6.0

pub var tool = Tool.draw

pub fn choose(chosen: Tool) {
  if chosen == @tool { return }
  pen.abandon()
  select(if chosen == :draw { none } else { selection.strip })
  @tool = chosen
}

// This also ends a run of arrow keys.
fn select(place: Int?) {
  selection.set(place)
  studio.end_burst()
}

// Goes round from the last strip to the first, and back.
pub fn select_neighbor(is_next: Bool) {
  replay.finish()
  count = studio.strips.size
  place = if is_next { (selection.strip else -1) + 1 } else { (selection.strip else count) - 1 }
  select(place.floor_mod(count))
}

pub fn press(event: PointerEvent) {
  if @tool == :draw { return pen.press(event) }

  // As with the pen, a second finger is ignored.
  if event.button != 0 or (selection.drag?.pointer else event.id) != event.id { return }

  replay.finish()
  laid = studio.strips.map(strip => strip.slices(studio.poster.tape_width))
  from = position_of(event)
  pick = picking.topmost(laid, from) else return select(none)
  select(pick.strip)

  // A strip may cross itself, so only the part of its stroke that's under this slice is searched.
  (start, end) = laid[pick.strip][pick.slice].span
  along = Ruler(studio.strips[pick.strip].stroke).nearest(from, start, end)
  selection.set_drag(Drag { pointer: event.id, from, along })
}

pub fn move(event: PointerEvent) {
  if @tool == :draw { return pen.move(event) }
  (place, drag) = held_by(event) else return
  pull = position_of(event) - drag.from
  pixels = pull.length() * event.width / F64(studio.poster.shape.width)
  if drag.stroke is none and pixels < if event.touch { finger_slack } else { mouse_slack } {
    return
  }

  (dx, dy) = (pull.x.round().to_int_clamped(), pull.y.round().to_int_clamped())
  held = studio.strips[place].stroke
  stroke = match @tool {
    :move => arrange.moved(held, studio.poster.shape, dx, dy)
    :bend => bend.bent(studio.poster, held, drag.along, Vector { x: F64(dx), y: F64(dy) })
    :draw | :cut => return
  }

  selection.set_drag(Drag { ..drag, stroke })
}

pub fn lift(event: PointerEvent) {
  if @tool == :cut and held_by(event) is some((place, drag)) {
    is_click = (position_of(event) - drag.from).length() < F64(studio.poster.tape_width) / 2.0
    if is_click { cut(place, drag.along) }
  }

  finish(event)
}

fn cut(place: Int, along: F64) {
  (first, second) = arrange.torn(studio.poster, studio.strips[place].stroke, along) else {
    toasts.show(
      "That would leave a piece that's too short. Cut further from the end.",
      kind: :warning,
    )
    return
  }

  commands.replace_strip(place, [first, second])
}

// A drag that's interrupted is kept, as a stroke is.
pub fn finish(event: PointerEvent) {
  if @tool == :draw { return pen.lift(event) }
  (place, drag) = held_by(event) else return
  selection.drop_drag()
  if drag.stroke is some(stroke) { commands.replace_strip(place, [stroke]) }
}

fn held_by(event: PointerEvent) -> (Int, Drag)? {
  drag = try selection.drag
  if drag.pointer == event.id { (try selection.strip, drag) } else { none }
}

fn position_of(event: PointerEvent) -> Vector {
  on_screen = Vector { x: event.width, y: event.height }
  studio.poster.shape.position_stretched_from(on_screen, Vector { x: event.x, y: event.y })
}
