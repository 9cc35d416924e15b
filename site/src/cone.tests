import math { pi }
import ./cast { Member, first_design }
import ./plain
import ./recipes { Recipe }
import ./rocking { Rocking, tick }

fn degrees(marks: [Mark]) -> List<F64> { marks.map(it => it.tilt.to_degrees().round_to(2)) }

test "a low weight leaves one way to rest, and one to tip" {
  cone = Cone(Design {})
  expect degrees(cone.marks) == [-180.0, 0.0]
  expect cone.marks.map(it => it.kind) == [:unstable, :stable]
  expect (cone.marks[0].position - Vector { y: -150.0 }).length() < 0.01
  expect (cone.marks[1].position - Vector { y: 60.0 }).length() < 0.01
}

// By hand, the base is 5,655 mm² with its middle 25.5 mm below the hub, the body 8,488 mm² at
// 55.6 above, and the cap 147 mm² at 144.8 above. That's 31.4 g, at 24.4 mm above the hub.
test "the center of weight lies between the shell's and the weight's, in proportion" {
  cone = Cone(Design { grams: 100, weight_x: 20, weight_y: 30 })
  expect cone.center.x.is_near(20.0 * 100.0 / 131.4, 0.05)
  expect cone.center.y.is_near((30.0 * 100.0 - 24.4 * 31.4) / 131.4, 0.05)
}

test "the center of weight is where a finer sum puts it" (recipe: Recipe) {
  cone = recipe.cone()
  expect (cone.center - plain.center(cone)).length() < 0.1
}

test "on a half circle, a cone leans until its center of weight is under the hub" {
  cone = Cone(Design { weight_x: 20, weight_y: 30 })
  lean = cone.center.x.atan2(cone.center.y)
  expect lean > 0.5 and cone.rests().any(it => it.tilt.is_near(lean, step_radians / 2.0))
}

// The first was once marked to rest upright. The others have the nearest centers to the hub of any
// round cone, 2e-6 mm above it and 2e-7 below.
test "a round cone rests upright only if its center of weight is under the hub, however slightly" {
  (design, kind) = each(
    (Design { reaches: [66; 5], height: 132, grams: 150, weight_y: 3 }, Kind.unstable),
    (Design { reaches: [42; 5], height: 149, grams: 250, weight_y: 3 }, Kind.unstable),
    (Design { reaches: [47; 5], height: 101, grams: 254, weight_y: 1 }, Kind.stable),
  )
  marks = Cone(design).marks.filter(it => it.tilt.abs().to_degrees() < 89.0)
  expect marks.map(it => (it.kind, it.tilt)) == [(kind, 0.0)]
}

test "a half circle only balances with its center of weight straight under or over the hub" (
  recipe: Recipe,
) {
  cone = Recipe { ..recipe, base: :round }.cone()
  kind = if cone.center.y > 0.0 { Kind.stable } else { Kind.unstable }
  lean = (cone.center.x / cone.center.y).atan()
  marks = cone.marks.filter(it => it.tilt.abs().to_degrees() < 89.0)
  expect marks.all(it => it.kind == kind and it.tilt.is_near(lean, step_radians * 0.51))
  if lean.abs().to_degrees() < 88.0 { expect marks.size == 1 }
}

// A side lies on the brim and the cap, 49 mm across and 143 up, which is 19° past level.
test "a high weight makes a cone lie on either side, and tip at upright" {
  cone = Cone(Design { weight_y: -60 })
  expect degrees(cone.marks) == [-180.0, -109.25, 0.0, 109.25]
  expect degrees(cone.rests()) == [-109.25, 109.25]
}

test "a cone stands on the two lobes beside a dent" {
  cone = Cone(Design { reaches: [60, 84, 40, 84, 60], weight_y: 0 })
  expect degrees(cone.rests()).has(0.0)
  expect cone.hub_height(0.0) > 84.0 * (pi / 4.0).cos()
}

test "the weight always stays inside the shell" (recipe: Recipe) {
  cone = recipe.cone()
  expect cone.polygon.contains(cone.weight)
  for curve in cone.outline.curves() {
    for i in 0..50 {
      expect (curve.at(F64(i) / 50.0) - cone.weight).length() > cone.design.weight_radius()
    }
  }
}

test "a weight that's pulled through the side of the body slides up the wall" {
  weight = Cone(Design { weight_x: 100, weight_y: -70 }).weight
  expect weight.x > 5.0 and weight.y < -35.0
}

test "the height at every step is right to the last unit" (recipe: Recipe, step: i16) {
  (cone, tilt) = (recipe.cone(), F64(step % 721) * step_radians)
  expect cone.lift(tilt).height.is_near(plain.height(cone, tilt), 1e-12)
}

// There's no allowance here, since a step lifts a lazy cone by almost nothing.
fn expect_marks_to_be_true(cone: Cone) {
  for mark in cone.marks {
    height = plain.height(cone, mark.tilt)
    expect cone.lift(mark.tilt).height.is_near(height, 0.001)
    for tilt in [mark.tilt - step_radians, mark.tilt + step_radians] {
      rise = plain.height(cone, tilt) - height
      expect if mark.kind == :stable { rise > 0.0 } else { rise < 0.0 }
    }
  }
}

test "tilting from a mark raises the center of weight, or from a tipping point lowers it" (
  recipe: Recipe,
) {
  expect_marks_to_be_true(recipe.cone())
}

test "the first cones' marks are true, even gentle Dozy's" {
  expect_marks_to_be_true(Cone(first_design(each(Member.all))))
}

// On a half circle, a tilt raises a center that's `drop` below the hub by drop × (1 - cos tilt).
test "the plain height can tell how little half a degree lifts Dozy" {
  (cone, tilt) = (Cone(first_design(:dozy)), (0.5).to_radians())
  rise = plain.height(cone, tilt) - plain.height(cone, 0.0)
  expect rise < 0.0002 and rise.is_near(cone.center.y * (1.0 - tilt.cos()), 1e-12)
}

fn degrees_apart(one: F64, other: F64) -> F64 { wrapped(one - other).abs().to_degrees() }

// A step is a quarter of a degree, and the plain answer can be out by its own spacing.
fn is_marked_by(poise: plain.Poise, mark: Mark) -> Bool {
  mark.kind == poise.kind and degrees_apart(mark.tilt, poise.tilt) <= 0.3
}

// A balance may only go unmarked if the next one is less than half a degree away.
fn expect_every_balance_to_be_marked(cone: Cone) {
  poises = plain.poises(cone)
  for mark in cone.marks { expect poises.any(it => is_marked_by(it, mark)) }
  for poise in poises {
    is_crowded = poises.any(it => it != poise and degrees_apart(it.tilt, poise.tilt) < 0.5)
    expect is_crowded or cone.marks.any(it => is_marked_by(poise, it))
  }
}

test "the marks are at the outline's true balances, and miss none" (recipe: Recipe) {
  expect_every_balance_to_be_marked(recipe.cone())
}

// Each has a rest 0.7° from a tipping point, which measuring at every half degree stepped over.
test "a dip that's just over half a degree wide is found" {
  design = each(
    Design { reaches: [64, 62, 81, 63, 70], height: 131, grams: 40, weight_x: -34, weight_y: 61 },
    Design { reaches: [56, 72, 71, 72, 56], height: 177, grams: 100, weight_y: 29 },
    Design { reaches: [70, 70, 70, 70, 70], height: 111, grams: 250, weight_y: 45 },
  )
  cone = Cone(design)
  expect_every_balance_to_be_marked(cone)
  expect cone.marks.size == plain.poises(cone).size
}

fn expect_marks_to_alternate_on_the_rim(cone: Cone) {
  expect cone.marks.size >= 2 and cone.rests().size * 2 == cone.marks.size
  for i, mark in cone.marks {
    expect mark.kind != cone.marks[(i + 1) % cone.marks.size].kind
    expect cone.polygon.depth(mark.position).abs() < 0.001
    expect (mark.position - cone.center).turned(mark.tilt).x.abs() < 0.001
  }
}

test "marks alternate round the rim, and lie on it" (recipe: Recipe) {
  expect_marks_to_alternate_on_the_rim(recipe.cone())
}

// A search of all mirrored designs found 98 with three equal heights at upright, and none with
// more.
test "a cone that's level for a step each side of upright keeps its mark there" {
  (design, kind) = each(
    (Design { reaches: [60, 69, 71, 69, 60], height: 194, grams: 100, weight_y: 11 }, Kind.stable),
    (Design { reaches: [70, 57, 61, 57, 70], height: 129, grams: 90, weight_y: 43 }, Kind.unstable),
  )
  cone = Cone(design)
  expect cone.landscape.points.has(Balance { kind, first: -1, last: 1 })
  expect cone.marks.any(it => it.kind == kind and it.tilt == 0.0)
  expect_marks_to_alternate_on_the_rim(cone)
  rise = plain.height(cone, 2.0 * step_radians) - plain.height(cone, 0.0)
  expect (rise > 0.0) == (kind == :stable)
}

// Coarser heights once made this cone's hilltop at upright into a level stretch.
test "an almost level stretch keeps its mark" {
  cone = Cone(Design { reaches: [69, 69, 69, 69, 69], height: 100, grams: 219, weight_y: 0 })
  expect_marks_to_alternate_on_the_rim(cone)
}

test "a walk round the drawn rim meets the marks in order, each under the center of weight" (
  recipe: Recipe,
) {
  cone = recipe.cone()
  rim = plain.rim(cone.design)
  var places = List<Int>()
  for mark in cone.marks {
    expect (mark.position - cone.center).turned(mark.tilt).y > 0.0
    gaps = rim.map(it => (it - mark.position).length())
    gap = gaps.min() else panic("a rim has points")
    expect gap < 0.5
    places.push(gaps.find_where(it => it == gap) else panic("the least gap is one of them"))
  }

  // The walk only goes back once, where it passes its start.
  var steps_back = 0
  for i, place in places {
    if places[(i + 1) % places.size] < place { steps_back += 1 }
  }

  expect steps_back == 1
}

// Hardly any design has level ground on a slope, so this cuts some into the heights.
fn Cone.with_ledge(self, first: Int, last: Int) -> Cone {
  var heights = @landscape.heights
  for step in first..=last {
    heights[step.floor_mod(steps_in_turn)] = @landscape.height(first)
  }

  Cone { ..self, landscape: Landscape(heights) }
}

type HalfWidth = Int where 1 <= it <= 4

test "from a ledge halfway along any slope, a cone rolls down and comes to rest" (
  recipe: Recipe,
  half_width: HalfWidth,
) {
  cone = recipe.cone()
  for i, left in cone.marks {
    right = cone.marks[(i + 1) % cone.marks.size]
    length = (right.point.first - left.point.last).floor_mod(steps_in_turn)
    if length <= 2 * half_width + 2 { continue }
    middle = left.point.last + length / 2
    ledged = cone.with_ledge(middle - half_width, middle + half_width)
    start = F64(middle) * step_radians
    var rocking = Rocking { tilt: start }
    for _ in 0..240 * 120 { rocking.roll(ledged, tick) }

    expect rocking.is_at_rest and ledged.lift(rocking.tilt).height < ledged.lift(start).height
  }
}
