// Whether two four-cornered shapes overlap.
import ./geometry { Vector }

// A box in whole units, which makes a quick first test.
pub data Bounds { left: Int, top: Int, right: Int, bottom: Int }

spec fn has_point(box: Bounds, x: Int, y: Int) -> Bool {
  box.left <= x <= box.right and box.top <= y <= box.bottom
}

spec fn is_box(it: Bounds) -> Bool { it.left <= it.right and it.top <= it.bottom }

pub fn Bounds.meets(self, other: Bounds) -> Bool {
  // If two boxes share any point, they share this one.
  spec x = max(@left, other.left)
  spec y = max(@top, other.top)
  claim if is_box(self) and is_box(other) {
    result == (has_point(self, x, y) and has_point(other, x, y))
  }

  @left <= other.right and other.left <= @right and @top <= other.bottom and other.top <= @bottom
}

pub fn Bounds.holds(self, other: Bounds) -> Bool {
  claim if is_box(other) {
    result
      == (has_point(self, other.left, other.top) and has_point(self, other.right, other.bottom))
  }

  @left <= other.left and other.right <= @right and @top <= other.top and other.bottom <= @bottom
}

pub fn Bounds.joined(self, other: Bounds) -> Bounds {
  Bounds {
    left: min(@left, other.left),
    top: min(@top, other.top),
    right: max(@right, other.right),
    bottom: max(@bottom, other.bottom),
  }
}

pub type Quad { pub readonly corners: [Vector; 4], pub readonly bounds: Bounds }

pub fn Quad.new(corners: [Vector; 4]) -> Quad {
  claim identical(result.corners, corners)

  // The box holds every corner, for any quad that's within a thousand sheets of the poster.
  spec is_near = every it in corners { it.x.abs() <= 1e6 and it.y.abs() <= 1e6 }
  claim if is_near {
    every it in corners { F64(result.bounds.left) <= it.x <= F64(result.bounds.right) }
  }

  claim if is_near {
    every it in corners { F64(result.bounds.top) <= it.y <= F64(result.bounds.bottom) }
  }

  (left, right) = extent(corners, Vector { x: 1.0 })
  (top, bottom) = extent(corners, Vector { y: 1.0 })
  prove if is_near {
    every it in corners { it.along(Vector { x: 1.0 }) == it.x }
  }

  prove if is_near {
    every it in corners { it.along(Vector { y: 1.0 }) == it.y }
  }

  prove if is_near { left.abs() <= 1e6 and right.abs() <= 1e6 }
  prove if is_near { top.abs() <= 1e6 and bottom.abs() <= 1e6 }
  prove if is_near {
    every it in corners { left <= it.x <= right }
  }

  prove if is_near {
    every it in corners { top <= it.y <= bottom }
  }

  bounds = Bounds {
    left: left.floor().to_int_clamped(),
    top: top.floor().to_int_clamped(),
    right: right.ceil().to_int_clamped(),
    bottom: bottom.ceil().to_int_clamped(),
  }

  prove if is_near { F64(bounds.left) <= left and right <= F64(bounds.right) }
  prove if is_near { F64(bounds.top) <= top and bottom <= F64(bounds.bottom) }

  Quad { corners, bounds }
}

// Whether, going this way, every corner of `near` comes before every corner of `far`.
spec fn is_before(near: Quad, far: Quad, direction: Vector) -> Bool {
  every a in near.corners {
    every b in far.corners { a.along(direction) < b.along(direction) }
  }
}

// Whether a line that's parallel to this side of `a` passes between the two.
spec fn is_parted_at(a: Quad, b: Quad, side: Size) -> Bool {
  across = (a.corners[(side + 1) % 4] - a.corners[side % 4]).quarter_turn_left()
  is_before(a, b, across) or is_before(b, a, across)
}

spec fn is_parted_from(a: Quad, b: Quad) -> Bool {
  any side in 0..4 { is_parted_at(a, b, side) }
}

// A dented or twisted quad may be said to overlap one that it only comes close to.
pub fn Quad.overlaps(self, other: Quad) -> Bool {
  // Two quads are apart only if their boxes are, or a line passes between them.
  claim result
    == (@bounds.meets(other.bounds)
      and not is_parted_from(self, other)
      and not is_parted_from(other, self))

  @bounds.meets(other.bounds)
    and not @has_side_clear_of(other)
    and not other.has_side_clear_of(self)
}

// Whether a line that's parallel to one of the sides passes between the two quads.
fn Quad.has_side_clear_of(self, other: Quad) -> Bool {
  claim result == is_parted_from(self, other)

  for i in 0..4 {
    outward = (@corners[(i + 1) % 4] - @corners[i]).quarter_turn_left()
    (low, high) = extent(@corners, outward)
    (other_low, other_high) = extent(other.corners, outward)

    // These steps keep the proof quick.
    prove (high < other_low) == is_before(self, other, outward)
    prove (other_high < low) == is_before(other, self, outward)
    if high < other_low or other_high < low { return true }
  }

  false
}

fn extent(corners: [Vector; 4], direction: Vector) -> (F64, F64) {
  claim if every it in corners { not it.along(direction).is_nan() } {
    every it in corners { result.0 <= it.along(direction) <= result.1 }
      and any it in corners { result.0 == it.along(direction) }
      and any it in corners { result.1 == it.along(direction) }
  } else {
    result.0.is_nan() and result.1.is_nan()
  }

  var low = F64.infinity(), high = -F64.infinity()
  for corner in corners {
    low = min(low, corner.along(direction))
    high = max(high, corner.along(direction))
  }

  (low, high)
}
