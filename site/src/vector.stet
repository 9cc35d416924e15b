import math { pi, tau }

// A position or a velocity in the plane, in millimeters, with y pointing down as it does in SVG.
pub data Vector { x: F64 = 0.0, y: F64 = 0.0 }
pub Vector is vector
pub Vector is Ordered

// The way to the ground, as it's seen by a cone that leans `tilt` radians to the right.
pub fn Vector.down(tilt: F64) -> Vector { Vector { x: tilt.sin(), y: tilt.cos() } }

pub fn Vector.dot(self, other: Vector) -> F64 { @x * other.x + @y * other.y }
pub fn Vector.cross(self, other: Vector) -> F64 { @x * other.y - @y * other.x }
pub fn Vector.length(self) -> F64 { @dot(self).sqrt() }
pub fn Vector.angle(self) -> F64 { @y.atan2(@x) }

// Turns clockwise on the screen, as SVG's `rotate` does.
pub fn Vector.turned(self, radians: F64) -> Vector {
  (sine, cosine) = (radians.sin(), radians.cos())
  Vector { x: @x * cosine - @y * sine, y: @x * sine + @y * cosine }
}

// A vector of zero has no direction, so it stays as it is.
pub fn Vector.with_length(self, length: F64) -> Vector {
  if @length() == 0.0 { self } else { self * (length / @length()) }
}

pub fn Vector.limited_to(self, length: F64) -> Vector {
  if @length() <= length { self } else { @with_length(length) }
}

pub fn Vector.shortened(self, by: F64) -> Vector { @with_length(max(@length() - by, 0.0)) }

// The point between `start` and `end` that's nearest to this one.
pub fn Vector.nearest_on_line(self, start: Vector, end: Vector) -> Vector {
  line = end - start
  start + line * ((self - start).dot(line) / line.dot(line)).clamp(0.0, 1.0)
}

// As it's written in an SVG path or transform.
pub fn Vector.svg(self) -> Text { "{@x.to_fixed(2)} {@y.to_fixed(2)}" }

// The same angle, within half a turn of zero.
pub fn wrapped(radians: F64) -> F64 { (radians + pi).floor_mod(tau) - pi }
