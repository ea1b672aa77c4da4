// Strokes for the other tests to draw with.
import ./geometry { Vector }

pub fn through(corners: [(Int, Int)]) -> List<Vector> {
  corners.map(((x, y)) => Vector { x: F64(x), y: F64(y) })
}

// An arc around (500, 400), which starts at the top and goes clockwise.
pub fn arc(radius: F64, degrees: Int) -> List<Vector> {
  List.filled_by(degrees / 3 + 1, i => {
    angle = F64(i * 3).to_radians()
    Vector { x: 500.0 + radius * angle.sin(), y: 400.0 - radius * angle.cos() }
  })
}

pub fn is_near(point: Vector, x: Int, y: Int) -> Bool {
  (point - Vector { x: F64(x), y: F64(y) }).length() < 0.5
}
