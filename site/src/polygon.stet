// An outline cut into short straight edges, for the sums in which corners do no harm.
import ./curve { Curve }
import ./vector { Vector }

const edges_per_curve = 12

data Edge { start: Vector, end: Vector }
pub type Polygon { edges: List<Edge> }

// How a flat sheet of this shape is spread out. `spread` is its polar moment about the origin.
pub data Sheet { area: F64, middle: Vector, spread: F64 }

pub fn Polygon.new(curves: [Curve]) -> Polygon {
  var edges = List<Edge>()
  for curve in curves {
    for i in 0..edges_per_curve {
      start = curve.at(F64(i) / F64(edges_per_curve))
      edges.push(Edge { start, end: curve.at(F64(i + 1) / F64(edges_per_curve)) })
    }
  }

  Polygon { edges }
}

// Adds up the triangles that the edges make with the origin.
pub fn Polygon.sheet(self) -> Sheet {
  var area = 0.0, moment = Vector {}, spread = 0.0
  for edge in @edges {
    (a, b) = (edge.start, edge.end)
    triangle = b.cross(a) / 2.0
    area += triangle
    moment += (a + b) * (triangle / 3.0)
    spread += triangle * (a.dot(a) + a.dot(b) + b.dot(b)) / 6.0
  }

  Sheet { area, middle: moment / area, spread }
}

pub fn Polygon.contains(self, point: Vector) -> Bool {
  crossings = @edges.count(edge => {
    (a, b) = (edge.start - point, edge.end - point)
    (a.y > 0.0) != (b.y > 0.0) and (a.cross(b) > 0.0) == (b.y > 0.0)
  })

  crossings % 2 == 1
}

// How far inside a point is, which is negative if it's outside.
pub fn Polygon.depth(self, point: Vector) -> F64 {
  var distance = F64.infinity()
  for edge in @edges {
    distance = min(distance, (point.nearest_on_line(edge.start, edge.end) - point).length())
  }

  if @contains(point) { distance } else { -distance }
}

// Where a ray from a point inside last crosses an edge.
pub fn Polygon.exit(self, from: Vector, direction: Vector) -> Vector {
  var furthest = 0.0
  for edge in @edges {
    (a, b) = (direction.cross(edge.start - from), direction.cross(edge.end - from))
    if (a > 0.0) == (b > 0.0) { continue }
    crossing = edge.start + (edge.end - edge.start) * (a / (a - b))
    furthest = max(furthest, (crossing - from).dot(direction))
  }

  from + direction * furthest
}
