// Everything that follows from a design: the outline, the center of weight and the marks.
import math { pi, tau }
import ./balance { Balance, Kind, Landscape, is_true_point, steps_in_turn }
import ./design { Design }
import ./outline { Outline }
import ./polygon { Polygon }
import ./vector { Vector, wrapped }

// The shell is a light foam, so an ordinary one weighs about 30 grams.
const shell_grams_per_square_mm = 0.0022
const wall_thickness = 3.0

// The landscape's heights are in these units. Coarser ones would round a gentle slope to a level
// stretch and lose its mark, and finer ones would pick up the noise in the sums.
const units_per_mm = 1.0e12

pub const step_radians = tau / F64(steps_in_turn)

// A balance point, and the place on the rim that's then straight below the center of weight.
pub type Mark {
  point: Balance,
  pub readonly kind: Kind,
  pub readonly tilt: F64,
  pub readonly position: Vector,
}
  claim @kind == @point.kind
  claim (@tilt - F64(@point.middle()) * pi / F64(steps_in_turn)).abs() < 1e-12

fn Mark.new(point: Balance, polygon: Polygon, center: Vector) -> Mark {
  tilt = tilt_of(point)
  Mark { point, kind: point.kind, tilt, position: polygon.exit(center, Vector.down(tilt)) }
}

pub type Cone {
  pub readonly design: Design,
  pub readonly outline: Outline,
  pub readonly polygon: Polygon,
  pub readonly weight: Vector,
  pub readonly center: Vector,
  // The square of the radius of gyration, which says how hard the cone is to spin.
  pub readonly gyration: F64,
  pub readonly landscape: Landscape,
  pub readonly marks: List<Mark>,
}
  // The heights are this outline's, measured from this center of weight.
  claim @landscape.heights == survey(@outline, @center).heights
  // A resting mark is in a valley, and a tipping point is on a hilltop.
  claim every mark in @marks {
    mark.point.is_separate() and is_true_point(@landscape.heights, mark.point)
  }
  // Every valley and hilltop has a mark, unless it's a level stretch.
  claim every point: Balance {
    if is_true_point(@landscape.heights, point) and point.is_separate() {
      @marks.map(it => it.point).has(point)
    }
  }
  // A mark is where the line down from the center of weight leaves the polygon.
  claim every mark in @marks {
    identical(mark.position, @polygon.exit(@center, Vector.down(mark.tilt)))
  }
  // The marks run from the furthest tilt on the left to the furthest on the right.
  claim every i in 1..@marks.size { @marks[i - 1].tilt < @marks[i].tilt }
  // With no level stretch, they alternate all the way round and are equal in number.
  claim if @landscape.points.all(it => it.is_separate()) {
    every i in 0..@marks.size { @marks[i].kind != @marks[(i + 1) % @marks.size].kind }
  }
  claim if @landscape.points.all(it => it.is_separate()) {
    @marks.count(it => it.kind == :stable) == @marks.count(it => it.kind == :unstable)
  }

pub fn Cone.new(design: Design) -> Cone {
  outline = Outline(design)
  polygon = Polygon(outline.curves())
  weight = place_weight(design, polygon)
  (center, gyration) = weigh(design, polygon, weight)
  landscape = survey(outline, center)
  points = landscape.marks_from_left()
  marks = points.map(point => Mark(point, polygon, center))
  prove marks.map(it => it.point) == points
  prove every i in 1..marks.size { marks[i - 1].tilt < marks[i].tilt } by {
    tilts_keep_order(marks[i - 1], marks[i])
  }

  Cone { design, outline, polygon, weight, center, gyration, landscape, marks }
}

proof fn tilts_keep_order(left: Mark, right: Mark) {
  require left.point.middle() < right.point.middle()
  claim left.tilt < right.tilt
}

// The weight gets as near as it can to where it was put, either straight from the hub, or along
// the cone's axis and then sideways. The first way reaches into lobes, and the second up the body.
fn place_weight(design: Design, polygon: Polygon) -> Vector {
  wish = Vector { x: F64(design.weight_x), y: F64(design.weight_y) }
  room = design.weight_radius() + wall_thickness
  straight = slide(polygon, room, Vector {}, wish)
  on_axis = slide(polygon, room, Vector {}, Vector { y: wish.y })
  sideways = slide(polygon, room, on_axis, Vector { x: wish.x, y: on_axis.y })
  if (straight - wish).length() <= (sideways - wish).length() { straight } else { sideways }
}

// Moves from a place that has enough room toward `goal`, and stops at the wall.
fn slide(polygon: Polygon, room: F64, from: Vector, goal: Vector) -> Vector {
  if polygon.depth(goal) >= room { return goal }
  var inside = from, outside = goal
  for _ in 0..12 {
    middle = (inside + outside) / 2.0
    if polygon.depth(middle) >= room { inside = middle } else { outside = middle }
  }

  inside
}

// The center of weight and the gyration of the shell and the weight together.
fn weigh(design: Design, polygon: Polygon, weight: Vector) -> (Vector, F64) {
  sheet = polygon.sheet()
  (shell_grams, grams) = (sheet.area * shell_grams_per_square_mm, F64(design.grams))
  center = (sheet.middle * shell_grams + weight * grams) / (shell_grams + grams)
  about_hub = sheet.spread * shell_grams_per_square_mm
    + grams * (weight.dot(weight) + design.weight_radius().powi(2) / 2.0)
  (center, about_hub / (shell_grams + grams) - center.dot(center))
}

// Sines are the slow part, so each way to the ground is turned by right angles to give three more.
fn survey(outline: Outline, center: Vector) -> Landscape {
  quarter_turn = steps_in_turn / 4
  var heights = List.filled(steps_in_turn, 0)
  for step in 0..quarter_turn {
    var down = Vector.down(F64(step) * step_radians)
    for quarter in 0..4 {
      height = outline.reach(down) - center.dot(down)
      heights[quarter * quarter_turn + step] = (height * units_per_mm).round().to_int_clamped()
      down = Vector { x: down.y, y: -down.x }
    }
  }

  Landscape(heights)
}

fn tilt_of(point: Balance) -> F64 { F64(point.middle()) * (step_radians / 2.0) }

pub fn Cone.rests(self) -> List<Mark> {
  claim every rest in result {
    rest.kind == :stable and (any mark in @marks { identical(mark, rest) })
  }

  claim every mark in @marks {
    if mark.kind == :stable {
      any rest in result { identical(mark, rest) }
    }
  }

  @marks.filter(it => it.kind == :stable)
}

// The tilt at which the cone rests with its center of weight lowest.
pub fn Cone.lowest_rest(self) -> F64 {
  valleys = @landscape.points.filter(it => it.kind == :stable)
  lowest = valleys.min_by(it => @landscape.height(it.last)) else panic("only a wheel has no valley")
  tilt_of(lowest)
}

// How high the center of weight is at a tilt, and how fast that grows, in millimeters a radian.
pub data Lift { height: F64, slope: F64 }

// This reads the same heights that the marks came from, so a cone can only stop where they say.
// A resting cone is right where two slopes meet, and on a flat side they're far apart. There it
// gets the slope that `spin` turns it toward, which is the edge that it will rock on.
pub fn Cone.lift(self, tilt: F64, spin: F64 = 0.0) -> Lift {
  (step, share) = step_at(tilt, spin)
  here = F64(@landscape.height(step)) / units_per_mm
  rise = F64(@landscape.height(step + 1)) / units_per_mm - here
  Lift { height: here + rise * share, slope: rise / step_radians }
}

// 1 if the way down is to the right, and -1 if it's to the left. A level ledge has a way down too.
pub fn Cone.downhill(self, tilt: F64) -> F64 {
  if @landscape.falls_to_right(step_at(tilt, 0.0).0) { 1.0 } else { -1.0 }
}

// The step on the left of a tilt, and what share of the way to the next step the tilt is.
// Looking a hair ahead keeps rounding from choosing the side of a tilt that's right on a step.
fn step_at(tilt: F64, spin: F64) -> (Int, F64) {
  steps = wrapped(tilt) / step_radians
  step =
    (steps + 1e-9 * spin.sign()).floor().to_int() else panic("a tilt is always a finite number")
  (step, steps - F64(step))
}

pub fn Cone.hub_height(self, tilt: F64) -> F64 {
  @lift(tilt).height + @center.dot(Vector.down(tilt))
}
