// What a push does to a resting cone, from either side. A side is 1 for a push to the right.
import ./car { Car }
import ./cast { Member, first_design }
import ./cone { Cone }
import ./design { Design }
import ./lot { Lot }
import ./pose { Pose }
import ./rocking { Rocking, tick }
import ./vector { Vector, wrapped }

const middle = Vector { x: 750.0, y: 540.0 }

// A lot with only a few cones in it. The first is the one that's pushed.
data Scene { cones: List<Cone>, lot: Lot }

// The farthest that a cone gets from its rest, and where it ends, in degrees.
data Outcome { swing: F64, end: F64 }

fn degrees(tilt: F64) -> F64 { tilt.to_degrees().round_to(3) }

fn resting(design: Design, rest: F64) -> Scene {
  cone = Cone(design)
  mark = cone.rests().first_where(it => degrees(it.tilt) == rest) else panic("no rest at {rest}°")
  pose = Pose { spot: middle, rocking: Rocking { tilt: mark.tilt, is_at_rest: true } }
  Scene { cones: [cone], lot: Lot { poses: [pose] } }
}

// The car starts at `from`, which is measured from the cone, and faces the way that it's going.
fn Scene.send_car(edit self, from: Vector, velocity: Vector) {
  @lot.car = Car { spot: @lot.poses[0].spot + from, velocity, heading: velocity.angle() }
}

fn Scene.play_out(edit self) -> Outcome {
  rest = @lot.poses[0].rocking.tilt
  var swing = 0.0
  for _ in 0..240 * 120 {
    @lot.advance(@cones, tick)
    swing = max(swing, wrapped(@lot.poses[0].rocking.tilt - rest).abs())
    if @lot.is_still() { break }
  }

  expect @lot.is_still()
  Outcome { swing: degrees(swing), end: degrees(@lot.poses[0].rocking.tilt) }
}

fn poked(design: Design, rest: F64, side: F64) -> Outcome {
  var scene = resting(design, rest)
  scene.lot.poke(scene.cones, :pip, to_right: side > 0.0)
  scene.play_out()
}

fn brick_hit_by_car(speed: F64, side: F64) -> Outcome {
  var scene = resting(first_design(:brick), 0.0)
  scene.send_car(Vector { x: -180.0 * side }, Vector { x: speed * side })
  scene.play_out()
}

test "a poke swings Brick about 10° to each side" {
  left = poked(first_design(:brick), 0.0, -1.0).swing
  right = poked(first_design(:brick), 0.0, 1.0).swing
  expect 9.0 <= left <= 11.0 and 9.0 <= right <= 11.0 and left.is_near(right, 0.5)
}

test "Flop stirs equally on each side when it's poked toward upright, and stays down" {
  on_right = poked(first_design(:flop), 107.0, -1.0)
  on_left = poked(first_design(:flop), -107.0, 1.0)
  expect on_right.swing.is_near(5.0, 0.5) and on_right.end == 107.0
  expect on_left.swing.is_near(on_right.swing, 0.5) and on_left.end == -107.0
}

test "a slow car rocks Brick equally from each side, and a fast one lays it down" {
  side = each(1.0, -1.0)
  expect brick_hit_by_car(450.0, side).swing.is_near(4.7, 0.1)
  expect brick_hit_by_car(900.0, side).end == 112.75 * side
}

test "a poke to the right rolls a cone off its side, as one to the left does" {
  design = Design { reaches: [72, 68, 76, 68, 72], height: 127, grams: 220, weight_y: 14 }
  expect poked(design, 117.25, -1.0).end == -46.25
  expect poked(design, -117.25, 1.0).end == 46.25
}

test "an uneven cone and its mirror image both get the whole of a poke" {
  uneven = Design {
    reaches: [66, 70, 44, 60, 62],
    height: 140,
    grams: 140,
    weight_x: 5,
    weight_y: 10,
  }

  (design, side) = each((uneven, 1.0), (uneven.mirrored(), -1.0))
  expect poked(design, 6.75 * side, side).swing.is_near(14.0, 0.5)
  expect poked(design, 6.75 * side, -side).swing.is_near(8.0, 0.5)
}

test "a poke to either side swings Pip 33°, Dozy 75° and Tilly 33°" {
  (member, rest, swing) = each((Member.pip, 0.0, 33.0), (:dozy, 0.0, 75.0), (:tilly, 18.25, 33.0))
  expect poked(first_design(member), rest, each(1.0, -1.0)).swing.is_near(swing, 1.0)
}
