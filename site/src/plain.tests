// Slow, plain answers to compare a cone's marks with. They start from the curves that are drawn and
// the center of weight, and share none of the code that measures those.
import ./balance { Kind }
import ./cone { Cone }
import ./curve { Curve }
import ./vector { Vector }

// A point of a Bézier curve, found by dividing its arms over and over.
fn point_on(curve: Curve, t: F64) -> Vector {
  var row = [curve.start, curve.leaving, curve.arriving, curve.end]
  for size in reverse 1..4 {
    for i in 0..size { row[i] += (row[i + 1] - row[i]) * t }
  }

  row[0]
}

// How high the center of weight is when the outline is turned and stood on its lowest point. It's
// right to about 1e-13 mm, so even the gentlest slope has the right sign.
pub fn height(cone: Cone, tilt: F64) -> F64 {
  var lowest = 0.0
  for curve in cone.outline.curves() {
    depths = List.filled_by(41, i => depth(cone, tilt, curve, F64(i) / 40.0))
    for i in 0..=40 {
      (before, after) = (max(i - 1, 0), min(i + 1, 40))
      if depths[i] >= depths[before] and depths[i] >= depths[after] {
        lowest = max(lowest, deepest(cone, tilt, curve, F64(before) / 40.0, F64(after) / 40.0))
      }
    }
  }

  lowest
}

fn depth(cone: Cone, tilt: F64, curve: Curve, t: F64) -> F64 {
  (point_on(curve, t) - cone.center).turned(tilt).y
}

// Closes in on the lowest point of a short piece, by dropping its higher third each time.
fn deepest(cone: Cone, tilt: F64, curve: Curve, from: F64, to: F64) -> F64 {
  var start = from, end = to
  for _ in 0..50 {
    (left, right) = (start + (end - start) / 3.0, end - (end - start) / 3.0)
    if depth(cone, tilt, curve, left) < depth(cone, tilt, curve, right) {
      start = left
    } else {
      end = right
    }
  }

  max(depth(cone, tilt, curve, start), depth(cone, tilt, curve, end))
}

// A tilt at which the outline balances.
pub data Poise { kind: Kind, tilt: F64 }

const points_per_curve = 1500

// A point of the outline, measured from the center of weight, and its place in the walk round.
data Sample { index: Int, point: Vector }

// Every balance of the outline, from left to right. This uses no heights. A string that's pulled
// tight round the outline is all that can touch the ground. The cone rests where that string comes
// nearest to the center of weight, and tips where it's furthest away.
pub fn poises(cone: Cone) -> List<Poise> {
  string = tight_string(cone)
  var found = List<Poise>()
  for i, point in string {
    (before, after) = (string[(i + string.size - 1) % string.size], string[(i + 1) % string.size])
    is_falling = point.length() < before.length()
    if is_falling != (after.length() < point.length()) {
      found.push(Poise {
        kind: if is_falling { :stable } else { :unstable },
        tilt: point.x.atan2(point.y),
      })
    }
  }

  found.sorted_by(it => it.tilt)
}

// Points along the convex hull. Where it bridges a dent, that includes the bridge's nearest point.
fn tight_string(cone: Cone) -> List<Vector> {
  var samples = List<Sample>()
  for curve in cone.outline.curves() {
    for i in 0..points_per_curve {
      point = point_on(curve, F64(i) / F64(points_per_curve)) - cone.center
      samples.push(Sample { index: samples.size, point })
    }
  }

  samples.sort_by(it => (it.point.x, it.point.y))
  hull = half_hull(samples) + half_hull(samples.reversed())
  var string = List<Vector>()
  for i, start in hull {
    end = hull[(i + 1) % hull.size]
    string.push(start.point)
    along = end.point - start.point
    share = -start.point.dot(along) / along.dot(along)
    is_bridge = 1 < (end.index - start.index).abs() < samples.size - 1
    if is_bridge and 0.0 < share < 1.0 { string.push(start.point + along * share) }
  }

  string
}

// One side of the hull of points that are sorted across, without its last corner.
fn half_hull(samples: [Sample]) -> List<Sample> {
  var hull = List<Sample>()
  for sample in samples {
    while hull.size >= 2 {
      (a, b) = (hull[hull.size - 2].point, hull[hull.size - 1].point)
      if (b - a).cross(sample.point - b) > 0.0 { break }
      _ = hull.pop()
    }

    hull.push(sample)
  }

  _ = hull.pop()
  hull
}
