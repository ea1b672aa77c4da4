// Strokes for the other tests to draw with.
import random
import ./geometry { Vector }
import ./poster { Point, Poster, Shape, Stroke, narrowest_tape, widest_tape }

pub fn through(corners: [(Int, Int)]) -> List<Vector> {
  corners.map(((x, y)) => Vector { x: F64(x), y: F64(y) })
}

pub fn stroke_through(corners: [(Int, Int)]) -> Stroke { corners.map(((x, y)) => Point { x, y }) }

// An arc around (500, 400), which starts at the top and goes clockwise.
pub fn arc(radius: F64, degrees: Int) -> List<Vector> {
  List.filled_by(degrees / 3 + 1, i => {
    angle = F64(i * 3).to_radians()
    Vector { x: 500.0 + radius * angle.sin(), y: 400.0 - radius * angle.cos() }
  })
}

pub fn is_near(point: Vector, x: Int, y: Int) -> Bool {
  (point - Vector { x: F64(x), y: F64(y) }).length() < 0.5
}

// Two to four strokes, on a sheet of any shape and with tape of any width. Some may be tucked.
pub fn scribbled_poster(seed: u64) -> Poster {
  var rng = random.new(seed)
  shape = Shape.all[rng.below(Shape.all.size)]
  tape_width = narrowest_tape + rng.below(widest_tape - narrowest_tape + 1)
  strokes = List.filled_by(2 + rng.below(3), _ => wandering(edit rng, shape))
  tucked = Set.of(List.filled_by(strokes.size, i => i).filter(_ => rng.chance(0.3)))
  Poster { strokes, tucked, tape_width, shape }
}

// A stroke that goes straight, bends, loops and turns sharply, and may leave the sheet.
fn wandering(edit rng: random.Rng, shape: Shape) -> Stroke {
  size = Vector { x: F64(shape.width), y: F64(shape.height) }
  var at = Vector { x: size.x * (0.2 + 0.6 * rng.float()), y: size.y * (0.2 + 0.6 * rng.float()) }
  var stroke: Stroke = [], heading = rng.float() * 6.3, bend = 0.0
  for _ in 0..10 + rng.below(120) {
    stroke.push(shape.point_stretched_from(size, at))
    if rng.chance(0.08) { bend = rng.normal() * 0.12 }
    if rng.chance(0.02) { heading = rng.float() * 6.3 }
    heading += bend
    at += Vector { x: heading.cos(), y: heading.sin() } * 12.0
  }

  stroke
}
