// Whether two four-cornered shapes overlap.
import ./geometry { Vector }

// A box in whole units, which makes a quick first test.
pub data Bounds { left: Int, top: Int, right: Int, bottom: Int }

pub fn Bounds.meets(self, other: Bounds) -> Bool {
  @left <= other.right and other.left <= @right and @top <= other.bottom and other.top <= @bottom
}

pub fn Bounds.holds(self, other: Bounds) -> Bool {
  @left <= other.left and other.right <= @right and @top <= other.top and other.bottom <= @bottom
}

pub fn Bounds.joined(self, other: Bounds) -> Bounds {
  Bounds {
    left: min(@left, other.left),
    top: min(@top, other.top),
    right: max(@right, other.right),
    bottom: max(@bottom, other.bottom),
  }
}

pub type Quad { pub readonly corners: [Vector; 4], pub readonly bounds: Bounds }

pub fn Quad.new(corners: [Vector; 4]) -> Quad {
  (left, right) = extent(corners, Vector { x: 1.0 })
  (top, bottom) = extent(corners, Vector { y: 1.0 })
  bounds = Bounds {
    left: left.floor().to_int_clamped(),
    top: top.floor().to_int_clamped(),
    right: right.ceil().to_int_clamped(),
    bottom: bottom.ceil().to_int_clamped(),
  }

  Quad { corners, bounds }
}

// A dented or twisted quad may be said to overlap one that it only comes close to.
pub fn Quad.overlaps(self, other: Quad) -> Bool {
  @bounds.meets(other.bounds)
    and not @has_side_clear_of(other)
    and not other.has_side_clear_of(self)
}

// Whether a line that's parallel to one of the sides passes between the two quads.
fn Quad.has_side_clear_of(self, other: Quad) -> Bool {
  for i in 0..4 {
    outward = (@corners[(i + 1) % 4] - @corners[i]).leftward()
    (low, high) = extent(@corners, outward)
    (other_low, other_high) = extent(other.corners, outward)
    if high < other_low or other_high < low { return true }
  }

  false
}

fn extent(corners: [Vector; 4], direction: Vector) -> (F64, F64) {
  var low = F64.infinity(), high = -F64.infinity()
  for corner in corners {
    low = min(low, corner.along(direction))
    high = max(high, corner.along(direction))
  }

  (low, high)
}
