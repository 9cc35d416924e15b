import math { pi }
import ./design { Design }
import ./recipes { Recipe }

fn let_go(cone: Cone, degrees: F64, spin: F64 = 0.0) -> Rocking {
  var rocking = Rocking { tilt: degrees.to_radians(), spin }
  for _ in 0..240 * 120 { rocking.roll(cone, tick) }

  rocking
}

test "a cone with a low weight gets up from any tilt, even from its head" {
  cone = Cone(Design {})
  for degrees in -180..=180 by 20 {
    expect let_go(cone, F64(degrees)) == Rocking { tilt: 0.0, is_at_rest: true }
  }
}

test "a cone with a high weight falls to the side that it leans to" {
  cone = Cone(Design { weight_y: -60 })
  expect let_go(cone, 3.0).tilt.to_degrees().is_near(109.25, 0.01)
  expect let_go(cone, -3.0).tilt.to_degrees().is_near(-109.25, 0.01)
  expect let_go(cone, 0.0).tilt.abs().to_degrees().is_near(109.25, 0.01)
}

test "a small sway takes as long as the textbook says for a weighted wheel" {
  cone = Cone(Design {})
  drop = cone.center.y
  period = 2.0 * pi * ((cone.gyration + (60.0 - drop).powi(2)) / (gravity * drop)).sqrt()
  var rocking = Rocking { tilt: 0.15 }, seconds = 0.0, crossings = 0
  while crossings < 3 {
    side = rocking.tilt.sign()
    rocking.roll(cone, tick)
    if rocking.tilt.sign() != side { crossings += 1 }
    seconds += tick
  }

  expect seconds.is_near(1.25 * period, 0.02 * period)
}

test "however it's thrown, a cone stops, and only on a resting mark" (
  recipe: Recipe,
  degrees: u8,
  spin: i8,
) {
  cone = recipe.cone()
  end = let_go(cone, F64(degrees) * 1.4, spin: F64(spin) / 7.0)
  expect end.is_at_rest and cone.rests().any(it => it.tilt == end.tilt)
}

test "a cone doesn't rattle for ever between a flat side and a gentle curve" {
  design = Design {
    reaches: [40, 70, 72, 40, 48],
    height: 200,
    grams: 223,
    weight_x: -29,
    weight_y: 48,
  }

  expect let_go(Cone(design), 0.0).is_at_rest
}

test "a cone never gains energy by itself" (recipe: Recipe, degrees: u8, spin: i8) {
  cone = recipe.cone()
  var rocking = Rocking { tilt: (F64(degrees) * 1.4).to_radians(), spin: F64(spin) / 7.0 }
  for _ in 0..240 * 5 {
    energy = rocking.energy(cone)
    rocking.roll(cone, tick)
    expect rocking.energy(cone) <= energy + 0.001
  }
}

test "a cone that's almost as even as a wheel still settles" {
  for grams in 100..160 {
    design = Design { reaches: [42, 42, 42, 42, 42], height: 127, grams, weight_y: 4 }
    expect let_go(Cone(design), 0.0, spin: 2.0 / 7.0).is_at_rest
    expect let_go(Cone(design), 80.0).is_at_rest
  }
}

test "a cone settles in a valley whose floor is level for half a degree" {
  cone = Cone(Design { reaches: [60, 69, 71, 69, 60], height: 194, grams: 100, weight_y: 11 })
  expect let_go(cone, each(-0.4, 0.0, 0.4)) == Rocking { tilt: 0.0, is_at_rest: true }
}

// On its way down to the right, this cone has two equal heights, at 12.25° and 12.5°.
test "a cone doesn't stall on a level ledge" {
  cone = Cone(Design {
    reaches: [65, 68, 69, 71, 68],
    height: 167,
    grams: 170,
    weight_x: 4,
    weight_y: 3,
  })

  expect cone.landscape.height(49) == cone.landscape.height(50)
  end = let_go(cone, 10.0)
  expect end.is_at_rest and end.tilt.to_degrees() > 12.5
}
