// Slow, plain answers to compare a cone's marks with. They start from the curves that are drawn and
// the center of weight, and share none of the code that measures those.
import ./balance { Kind }
import ./cone { Cone }
import ./curve { Curve }
import ./design { Design }
import ./outline { Outline }
import ./vector { Vector }

// One curve of an outline. If it has a radius, it stands for an arc round the hub.
pub data Piece { curve: Curve, radius: F64? }

pub fn pieces(design: Design) -> List<Piece> {
  (outline, reaches) = (Outline(design), design.reaches)
  radius: F64? = if reaches.min() == reaches.max() { F64(reaches[2]) } else { none }
  outline.base.map(curve => Piece { curve, radius })
    + outline.body.map(curve => Piece { curve, radius: none })
}

// A point of a Bézier curve is found by dividing its arms over and over.
pub fn point_on(piece: Piece, t: F64) -> Vector {
  curve = piece.curve
  var row = [curve.start, curve.leaving, curve.arriving, curve.end]
  for size in reverse 1..4 {
    for i in 0..size { row[i] += (row[i + 1] - row[i]) * t }
  }

  if piece.radius is some(radius) { row[0].with_length(radius) } else { row[0] }
}

// How high the center of weight is when the outline is turned and stood on its lowest point. It's
// right to about 1e-13 mm, so even the gentlest slope has the right sign.
pub fn height(cone: Cone, tilt: F64) -> F64 {
  var lowest = 0.0
  for piece in pieces(cone.design) {
    depths = List.filled_by(41, i => depth(cone, tilt, piece, F64(i) / 40.0))
    for i in 0..=40 {
      (before, after) = (max(i - 1, 0), min(i + 1, 40))
      if depths[i] >= depths[before] and depths[i] >= depths[after] {
        lowest = max(lowest, deepest(cone, tilt, piece, F64(before) / 40.0, F64(after) / 40.0))
      }
    }
  }

  lowest
}

fn depth(cone: Cone, tilt: F64, piece: Piece, t: F64) -> F64 {
  (point_on(piece, t) - cone.center).turned(tilt).y
}

// Closes in on the lowest point of a short piece, by dropping its higher third each time.
fn deepest(cone: Cone, tilt: F64, piece: Piece, from: F64, to: F64) -> F64 {
  var start = from, end = to
  for _ in 0..50 {
    (left, right) = (start + (end - start) / 3.0, end - (end - start) / 3.0)
    if depth(cone, tilt, piece, left) < depth(cone, tilt, piece, right) {
      start = left
    } else {
      end = right
    }
  }

  max(depth(cone, tilt, piece, start), depth(cone, tilt, piece, end))
}

// A tilt at which the outline balances.
pub data Poise { kind: Kind, tilt: F64 }

const points_per_curve = 1500

// A point of the outline, measured from the center of weight, and its place in the walk round.
data Sample { index: Int, point: Vector }

// Every balance of the outline, from left to right. This uses no heights. A string that's pulled
// tight round the outline is all that can touch the ground. The cone rests where that string comes
// nearest to the center of weight, and tips where it's furthest away.
pub fn poises(cone: Cone) -> List<Poise> {
  string = tight_string(cone)
  var found = List<Poise>()
  for i, point in string {
    (before, after) = (string[(i + string.size - 1) % string.size], string[(i + 1) % string.size])
    is_falling = point.length() < before.length()
    if is_falling != (after.length() < point.length()) {
      found.push(Poise {
        kind: if is_falling { :stable } else { :unstable },
        tilt: point.x.atan2(point.y),
      })
    }
  }

  found.sorted_by(it => it.tilt)
}

// Points along the convex hull. Where it bridges a dent, that includes the bridge's nearest point.
fn tight_string(cone: Cone) -> List<Vector> {
  var samples = List<Sample>()
  for piece in pieces(cone.design) {
    for i in 0..points_per_curve {
      point = point_on(piece, F64(i) / F64(points_per_curve)) - cone.center
      samples.push(Sample { index: samples.size, point })
    }
  }

  samples.sort_by(it => (it.point.x, it.point.y))
  hull = half_hull(samples) + half_hull(samples.reversed())
  var string = List<Vector>()
  for i, start in hull {
    end = hull[(i + 1) % hull.size]
    string.push(start.point)
    along = end.point - start.point
    share = -start.point.dot(along) / along.dot(along)
    is_bridge = 1 < (end.index - start.index).abs() < samples.size - 1
    if is_bridge and 0.0 < share < 1.0 { string.push(start.point + along * share) }
  }

  string
}

// One side of the hull of points that are sorted across, without its last corner.
fn half_hull(samples: [Sample]) -> List<Sample> {
  var hull = List<Sample>()
  for sample in samples {
    while hull.size >= 2 {
      (a, b) = (hull[hull.size - 2].point, hull[hull.size - 1].point)
      if (b - a).cross(sample.point - b) > 0.0 { break }
      _ = hull.pop()
    }

    hull.push(sample)
  }

  _ = hull.pop()
  hull
}

// Points all the way round the outline, from the left shoulder, along the base and over the tip.
pub fn rim(design: Design) -> List<Vector> {
  pieces(design).flat_map(piece => List.filled_by(400, i => point_on(piece, F64(i) / 400.0)))
}

// The center of weight, from the thin upright strips under each short stretch of the rim.
pub fn center(cone: Cone) -> Vector {
  points = rim(cone.design)
  var grams = F64(cone.design.grams), moment = cone.weight * F64(cone.design.grams)
  for i, start in points {
    end = points[(i + 1) % points.size]
    top = (start + end) / 2.0
    strip_grams = (end.x - start.x) * top.y * 0.0022
    grams += strip_grams
    moment += Vector { x: top.x, y: top.y / 2.0 } * strip_grams
  }

  moment / grams
}
