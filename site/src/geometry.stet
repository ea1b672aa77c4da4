// A position or a direction on the poster, with y pointing down.
pub data Vector { x: F64 = 0.0, y: F64 = 0.0 }
pub Vector is vector

pub fn Vector.length(self) -> F64 { @along(self).sqrt() }
pub fn Vector.degrees(self) -> F64 { @y.atan2(@x).to_degrees().floor_mod(360.0) }

// The dot product, which is how far this goes along `direction` if that has a length of 1.
pub fn Vector.along(self, direction: Vector) -> F64 { @x * direction.x + @y * direction.y }

// The left is as it's seen on the screen.
pub fn Vector.quarter_turn_left(self) -> Vector { Vector { x: @y, y: -@x } }

// The same direction with a length of 1. A vector of zero has no direction, so it points right.
pub fn Vector.unit(self) -> Vector {
  length = @length()
  if length < 1e-9 { Vector { x: 1.0 } } else { self / length }
}

pub fn Vector.toward(self, other: Vector, share: F64) -> Vector { self + (other - self) * share }
