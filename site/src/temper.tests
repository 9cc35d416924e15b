import math { tau }
import ./cast { Member, first_design }
import ./design { Design }
import ./editing { surprise }
import ./recipes { Recipe }
import ./rocking { gravity, inertia }

test "the first cones have every temper among them" {
  tempers = Member.all.map(member => temper(Cone(first_design(member))))
  expect tempers == [:snappy, :lazy, :sleepy, :leaning, :snappy, :snappy, :snappy, :sturdy]
}

test "the first cones have their sway times" {
  times = Member.all.map(member => shown(first_design(member)))
  expect times == ["0.7", "3.1", "0.1", "0.7", "0.6", "1.0", "0.6", "0.2"]
}

test "a sway takes as long as a damped pendulum's" {
  for depth in [9, 20, 40] {
    cone = Cone(Design { weight_y: depth })
    drop = cone.center.y
    stiffness = 4500.0 * drop / (cone.gyration + (60.0 - drop).powi(2))
    period = tau / (stiffness - 0.55 * 0.55).sqrt()
    expect sway_seconds(cone).is_near(period, 0.03 * period)
  }
}

// It rests 0.75° to either side of upright, and takes two seconds to get there from a lean of 11°.
test "a very lazy cone with a tipping point close to its rest isn't called snappy" {
  cone = Cone(Design { reaches: [64, 60, 62, 60, 64], height: 195, grams: 80, weight_y: 43 })
  expect temper(cone) == :lazy and sway_seconds(cone) > 4.0
}

// How long a cone would take to fall `distance` to its rest with no drag, from its energy alone.
fn fall_seconds(cone: Cone, rest: F64, distance: F64) -> F64 {
  top = cone.lift(rest + distance).height
  var seconds = 0.0
  for slice in 0..100 {
    lift = cone.lift(rest + distance * (F64(slice) + 0.5) / 100.0)
    spin = (2.0 * gravity * (top - lift.height) / inertia(cone, lift)).sqrt()
    seconds += distance.abs() / 100.0 / spin
  }

  seconds
}

// As its weight slides up, a cone gets lazier, until its rest splits in two or gives way.
test "wherever the weight is, a sway is never quicker than the fall that it begins with" (
  seed: u32,
  is_mirrored: Bool,
) {
  for weight_y in 0..=60 {
    cone = Cone(Design { ..surprise(Int(seed), is_mirrored), weight_y })
    rest = cone.lowest_rest()

    // A small sway starts 0.2 radians out, or halfway to the nearest tipping point.
    tipping_points = cone.marks.filter(it => it.kind == :unstable)
    nearest = tipping_points.map(it => wrapped(it.tilt - rest).abs()).min() else panic("no tipping")
    push = min(0.2, nearest / 2.0)
    fall = min(fall_seconds(cone, rest, -push), fall_seconds(cone, rest, push))
    expect sway_seconds(cone) >= min(fall, longest_sway)
  }
}

// Its valley is 1e-7 mm deep, so a tick's fall is lost in the rounding, and its spin stays at 0.
test "a cone that barely starts to fall hasn't finished its sway" {
  cone = Cone(Design { reaches: [53, 63, 69, 63, 53], height: 187, grams: 80, weight_y: 40 })
  expect sway_seconds(cone) == longest_sway
}

// The time as the bench shows it.
fn shown(design: Design) -> Text { sway_seconds(Cone(design)).to_fixed(1) }

test "a cone and its mirror image show the same sway" {
  round = Design { reaches: [57; 5], height: 188, grams: 80, weight_x: 4, weight_y: 21 }
  expect shown(round) == "0.3" and shown(Design { ..round, weight_x: -4 }) == "0.3"

  uneven = Design {
    reaches: [46, 45, 40, 46, 40],
    height: 148,
    grams: 150,
    weight_x: -9,
    weight_y: 8,
  }

  expect shown(uneven) == "0.7"
  expect shown(Design { ..uneven, reaches: [40, 46, 40, 45, 46], weight_x: 9 }) == "0.7"
}

test "a push that rolls a cone onto its other side isn't a small sway" {
  design = Design { reaches: [49, 49, 50, 49, 49], height: 181, grams: 240, weight_y: 4 }
  expect shown(design) == "0.4"
}

// Pushed to the left, it swings over a tipping point, and sways in 0.1 seconds.
test "a push that passes a tipping point is left out even when it's the quicker" {
  design = Design {
    reaches: [62, 62, 41, 60, 44],
    height: 136,
    grams: 90,
    weight_x: 17,
    weight_y: 17,
  }

  expect shown(design) == "0.3" and shown(in_mirror(design)) == "0.3"
}

fn in_mirror(design: Design) -> Design {
  spokes = design.reaches
  Design {
    ..design,
    reaches: [spokes[4], spokes[3], spokes[2], spokes[1], spokes[0]],
    weight_x: -design.weight_x,
  }
}

test "any cone has the same sway time and temper as its mirror image" (recipe: Recipe, seed: u32) {
  for cone in [recipe.cone(), Cone(surprise(Int(seed), false))] {
    image = Cone(in_mirror(cone.design))
    expect sway_seconds(image) == sway_seconds(cone) and temper(image) == temper(cone)
  }
}

// Its push ends just where two measured slopes meet, so rounding picks which one it starts on.
test "rounding doesn't tell a cone from its mirror image" {
  design = Design {
    reaches: [52, 58, 53, 62, 46],
    height: 178,
    grams: 240,
    weight_x: 19,
    weight_y: 10,
  }

  expect shown(design) == shown(in_mirror(design))
}
