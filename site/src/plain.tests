// Slow, plain answers to compare a cone's marks with. They start from the curves that are drawn and
// the center of weight, and share none of the code that measures those.
import ./cone { Cone }
import ./curve { Curve }
import ./vector { Vector }

// A point of a Bézier curve, found by dividing its arms over and over.
fn point_on(curve: Curve, t: F64) -> Vector {
  var row = [curve.start, curve.leaving, curve.arriving, curve.end]
  for size in reverse 1..4 {
    for i in 0..size { row[i] += (row[i + 1] - row[i]) * t }
  }

  row[0]
}

// How high the center of weight is when the outline is turned and stood on its lowest point. It's
// right to about 1e-13 mm, so even the gentlest slope has the right sign.
pub fn height(cone: Cone, tilt: F64) -> F64 {
  var lowest = 0.0
  for curve in cone.outline.curves() {
    depths = List.filled_by(41, i => depth(cone, tilt, curve, F64(i) / 40.0))
    for i in 0..=40 {
      (before, after) = (max(i - 1, 0), min(i + 1, 40))
      if depths[i] >= depths[before] and depths[i] >= depths[after] {
        lowest = max(lowest, deepest(cone, tilt, curve, F64(before) / 40.0, F64(after) / 40.0))
      }
    }
  }

  lowest
}

fn depth(cone: Cone, tilt: F64, curve: Curve, t: F64) -> F64 {
  (point_on(curve, t) - cone.center).turned(tilt).y
}

// Closes in on the lowest point of a short piece, by dropping its higher third each time.
fn deepest(cone: Cone, tilt: F64, curve: Curve, from: F64, to: F64) -> F64 {
  var start = from, end = to
  for _ in 0..50 {
    (left, right) = (start + (end - start) / 3.0, end - (end - start) / 3.0)
    if depth(cone, tilt, curve, left) < depth(cone, tilt, curve, right) {
      start = left
    } else {
      end = right
    }
  }

  max(depth(cone, tilt, curve, start), depth(cone, tilt, curve, end))
}
