import ./vector { Vector }

// A cubic Bézier curve. SVG draws these too, so the shape that's measured is the one that's shown.
pub data Curve { start: Vector, leaving: Vector, arriving: Vector, end: Vector }

pub fn Curve.line(start: Vector, end: Vector) -> Curve {
  third = (end - start) / 3.0
  Curve { start, leaving: start + third, arriving: end - third, end }
}

// The point at `t`, which runs from 0 at the start to 1 at the end.
pub fn Curve.at(self, t: F64) -> Vector {
  rest = 1.0 - t
  @start * (rest * rest * rest)
    + @leaving * (3.0 * rest * rest * t)
    + @arriving * (3.0 * rest * t * t)
    + @end * (t * t * t)
}

// How far the curve reaches in a direction of length 1. This is solved and not sampled, since the
// corners of a sampled curve would each add balance points that the real one doesn't have.
pub fn Curve.reach(self, direction: Vector) -> F64 {
  at_ends = max(@start.dot(direction), @end.dot(direction))

  // The speed along `direction` is a quadratic in t. The curve is furthest out where that falls
  // through zero, and this form of that root still works when `a` is zero.
  first = (@leaving - @start).dot(direction)
  second = (@arriving - @leaving).dot(direction)
  third = (@end - @arriving).dot(direction)
  (a, b) = (first - 2.0 * second + third, second - first)
  discriminant = b * b - a * first
  if discriminant <= 0.0 { return at_ends }
  root = discriminant.sqrt()
  t = if b < 0.0 { first / (root - b) } else { -(root + b) / a }
  if 0.0 < t < 1.0 { max(at_ends, @at(t).dot(direction)) } else { at_ends }
}

// The `d` of a closed SVG path along curves that join end to start.
pub fn path(curves: [Curve]) -> Text {
  first = curves.first() else return ""
  pieces = curves.map(it => "C {it.leaving.svg()} {it.arriving.svg()} {it.end.svg()}")
  "M {first.start.svg()} {pieces.join(" ")} Z"
}
