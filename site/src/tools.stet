// Which tool is chosen, and what the pointer does with it.
import ./geometry { Vector }
import ./pen
import ./picking
import ./poster { strip_along }
import ./replay
import ./selection
import ./studio

pub table Tool | label: Str {
  draw         | "Draw"
  move         | "Move"
  bend         | "Bend"
  cut          | "Cut"
}

pub var tool = Tool.draw

pub fn choose(chosen: Tool) {
  if chosen == :draw { selection.clear() } else { pen.abandon() }
  @tool = chosen
}

// Goes round from the last strip to the first, and back.
pub fn select_neighbor(is_next: Bool) {
  replay.finish()
  count = studio.poster.strokes.size
  place = if is_next { (selection.strip else -1) + 1 } else { (selection.strip else count) - 1 }
  selection.set(place.floor_mod(count))
}

pub fn press(event: PointerEvent) {
  if @tool == :draw { return pen.press(event) }
  if event.button != 0 { return }

  replay.finish()
  strips = studio.poster.strokes.map(stroke => strip_along(stroke, studio.poster.tape_width))
  pick = picking.topmost(strips, position_of(event)) else return selection.clear()
  selection.set(pick.strip)
}

fn position_of(event: PointerEvent) -> Vector {
  shape = studio.poster.shape
  Vector {
    x: event.x * F64(shape.width) / event.width,
    y: event.y * F64(shape.height) / event.height,
  }
}
