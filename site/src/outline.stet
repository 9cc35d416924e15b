// The outline of a cone that stands upright with its hub at the origin.
import math { pi }
import ./curve { Curve }
import ./design { Design, Spoke, spoke_count, spoke_direction, spoke_gap }
import ./vector { Vector }

// The body is a little narrower than the base, which leaves a brim.
const body_share = 0.82
const tip_half_width = 11.0
const tip_depth = 9.0

// With control points this far along its tangents, a curve follows a circle of radius 1.
const arm_length = 4.0 / 3.0 * (spoke_gap / 4.0).tan()

pub data Outline {
  // The base runs from the left shoulder to the right one, and the body runs back over the tip.
  base: List<Curve>,
  body: List<Curve>,
  // Equal spokes make a half circle. Its curves ripple by 0.0004 mm, which is too little to draw,
  // but enough to hold up a cone that should fall. So it's the circle itself that's measured.
  radius: F64?,
}

pub fn Outline.new(design: Design) -> Outline {
  is_round = design.reaches.all(it => it == design.reaches[0])
  radius: F64? = if is_round { F64(design.reaches[0]) } else { none }
  Outline { base: base(design), body: body(design), radius }
}

fn base(design: Design) -> List<Curve> {
  flares = flares(design)
  var curves = List<Curve>()
  for spoke in 1..spoke_count {
    (start, end) = (design.spoke_end(spoke - 1), design.spoke_end(spoke))
    leaving = start + arm(design, spoke - 1, flares[spoke - 1])
    curves.push(Curve { start, leaving, arriving: end - arm(design, spoke, flares[spoke]), end })
  }

  curves
}

// How fast the reach grows at each spoke, in millimeters a radian. These are the slopes of a cubic
// spline that's level at both shoulders, so the base bends like a springy strip.
fn flares(design: Design) -> [F64; spoke_count] {
  [left, middle, right] = [1, 2, 3].map(spoke => {
    3.0 * F64(design.reaches[spoke + 1] - design.reaches[spoke - 1]) / spoke_gap
  }) else panic("there are three inner spokes")

  bottom = (4.0 * middle - (left + right)) / 14.0
  [0.0, (left - bottom) / 4.0, bottom, (right - bottom) / 4.0, 0.0]
}

fn arm(design: Design, spoke: Spoke, flare: F64) -> Vector {
  (design.spoke_end(spoke).turned(-pi / 2.0) + spoke_direction(spoke) * flare) * arm_length
}

fn body(design: Design) -> List<Curve> {
  (left, right) = (design.spoke_end(0), design.spoke_end(spoke_count - 1))
  (left_foot, right_foot) = (left * body_share, right * body_share)
  left_top = design.tip() + Vector { x: -tip_half_width, y: tip_depth }
  right_top = design.tip() + Vector { x: tip_half_width, y: tip_depth }
  cap = Curve {
    start: right_top,
    leaving: cap_control(right_foot, right_top),
    arriving: cap_control(left_foot, left_top),
    end: left_top,
  }

  [
    Curve.line(right, right_foot),
    Curve.line(right_foot, right_top),
    cap,
    Curve.line(left_top, left_foot),
    Curve.line(left_foot, left),
  ]
}

// Carries a side straight on, just far enough for the cap to round off at the design's height.
fn cap_control(foot: Vector, top: Vector) -> Vector {
  top + (top - foot) * (4.0 / 3.0 * tip_depth / (foot.y - top.y))
}

pub fn Outline.curves(self) -> List<Curve> { @base + @body }

// The right side runs up from the brim, and the left side runs down to it.
pub fn Outline.right_side(self) -> Curve { @body[1] }
pub fn Outline.left_side(self) -> Curve { @body[3] }
fn Outline.cap(self) -> Curve { @body[2] }

// How far the ground is from the hub when it lies in the direction `down`. A dent never touches it.
pub fn Outline.reach(self, down: Vector) -> F64 {
  // Of the body, only the cap can touch, and only once the cone is tilted past level.
  var furthest = if down.y < 0.0 { @cap().reach(down) } else { 0.0 }
  if @radius is some(radius) {
    return max(furthest, if down.y < 0.0 { radius * down.x.abs() } else { radius })
  }

  for curve in @base { furthest = max(furthest, curve.reach(down)) }

  furthest
}
