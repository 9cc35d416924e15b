// What a push does to a resting cone, from either side. A side is 1 for a push to the right.
import math { pi }
import ./car { Car }
import ./cast { Member, first_design }
import ./cone { Cone }
import ./design { Design }
import ./editing { surprise }
import ./ground
import ./hand { Hand }
import ./holding { Stroke }
import ./lot { Lot }
import ./pose { Pose }
import ./recipes { Recipe }
import ./rocking { Rocking, inertia, tick }
import ./vector { Vector, wrapped }

const middle = Vector { x: 750.0, y: 540.0 }

// A lot with only a few cones in it. The first is the one that's pushed.
data Scene { cones: List<Cone>, lot: Lot }

// The farthest that a cone gets from its rest, and where it ends, in degrees.
data Outcome { swing: F64, end: F64 }

fn degrees(tilt: F64) -> F64 { tilt.to_degrees().round_to(3) }

// Upside down is 180° to both sides.
fn is_same_angle(one: F64, other: F64) -> Bool { (one - other).floor_mod(360.0) == 0.0 }

fn at_rest(cone: Cone, rest: F64) -> Rocking {
  mark = cone.rests().first_where(it => is_same_angle(degrees(it.tilt), rest))
    else panic("no rest at {rest}°")
  Rocking { tilt: mark.tilt, is_at_rest: true }
}

// The car is parked at a slant, or a cone could meet its side from exactly in front or behind.
fn resting(cone: Cone, rest: F64) -> Scene {
  pose = Pose { spot: middle, rocking: at_rest(cone, rest) }
  Scene { cones: [cone], lot: Lot { poses: [pose], car: Car { heading: 0.5 } } }
}

// The car starts at `from`, which is measured from the cone, and faces the way that it's going.
fn Scene.send_car(edit self, from: Vector, velocity: Vector) {
  @lot.car = Car { spot: @lot.poses[0].spot + from, velocity, heading: velocity.angle() }
}

// The neighbor is the first cone's twin, and rests as it does.
fn Scene.add_neighbor(edit self, offset: Vector) {
  @lot.poses.push(Pose { ..@lot.poses[0], spot: @lot.poses[0].spot + offset })
  @cones.push(@cones[0])
}

fn Scene.play_out(edit self) -> Outcome {
  rest = @lot.poses[0].rocking.tilt
  var swing = 0.0
  for _ in 0..240 * 120 {
    @lot.advance(@cones, tick)
    swing = max(swing, wrapped(@lot.poses[0].rocking.tilt - rest).abs())
    if @lot.is_still() { break }
  }

  expect @lot.is_still()
  Outcome { swing: degrees(swing), end: degrees(@lot.poses[0].rocking.tilt) }
}

fn poked(design: Design, rest: F64, side: F64) -> Outcome {
  var scene = resting(Cone(design), rest)
  scene.lot.poke(scene.cones, :pip, to_right: side > 0.0)
  scene.play_out()
}

fn brick_hit_by_car(speed: F64, side: F64) -> Outcome {
  var scene = resting(Cone(first_design(:brick)), 0.0)
  scene.send_car(Vector { x: -180.0 * side }, Vector { x: speed * side })
  scene.play_out()
}

test "a poke swings Brick about 10° to each side" {
  left = poked(first_design(:brick), 0.0, -1.0).swing
  right = poked(first_design(:brick), 0.0, 1.0).swing
  expect 9.0 <= left <= 11.0 and 9.0 <= right <= 11.0 and left.is_near(right, 0.5)
}

test "Flop stirs equally on each side when it's poked toward upright, and stays down" {
  on_right = poked(first_design(:flop), 107.0, -1.0)
  on_left = poked(first_design(:flop), -107.0, 1.0)
  expect on_right.swing.is_near(5.0, 0.5) and on_right.end == 107.0
  expect on_left.swing.is_near(on_right.swing, 0.5) and on_left.end == -107.0
}

test "a slow car rocks Brick equally from each side, and a fast one lays it down" {
  side = each(1.0, -1.0)
  expect brick_hit_by_car(450.0, side).swing.is_near(4.7, 0.1)
  expect brick_hit_by_car(900.0, side).end == 112.75 * side
}

test "at the curb too, a car that hits Brick squarely rocks it equally from each side" {
  swings = [1.0, -1.0].map(side => {
    var scene = resting(Cone(first_design(:brick)), 0.0)
    scene.lot.poses[0].spot.y = 90.0
    scene.send_car(Vector { x: -180.0 * side }, Vector { x: 700.0 * side })
    scene.play_out().swing
  })

  expect swings[0].is_near(swings[1], 0.5)
}

test "a car that turns right round on its way rocks Pip equally from each side" {
  swings = [1.0, -1.0].map(side => {
    var scene = resting(Cone(first_design(:pip)), 0.0)
    scene.send_car(Vector { x: -180.0 * side, y: 40.0 }, Vector { x: 700.0 * side })
    scene.lot.car.heading = if side > 0.0 { pi } else { 0.0 }
    scene.play_out().swing
  })

  expect swings[0].is_near(swings[1], 0.5)
}

test "a cone that's hit along with a neighbor rocks equally from each side" {
  var scene = resting(Cone(first_design(:pip)), 0.0)
  scene.add_neighbor(Vector { x: 0.5, y: 130.0 })
  var mirrored = scene.mirrored()
  push = Push { by: each(Pusher.car, :twin), speed: 1000.0, gap: 0.0, miss: 65.0 }
  scene.push(push, 1.0)
  mirrored.push(push, -1.0)
  expect_mirrored(scene.play_out(), mirrored.play_out())
}

test "a poke to the right rolls a cone off its side, as one to the left does" {
  design = Design { reaches: [72, 68, 76, 68, 72], height: 127, grams: 220, weight_y: 14 }
  expect poked(design, 117.25, -1.0).end == -46.25
  expect poked(design, -117.25, 1.0).end == 46.25
}

test "an uneven cone and its mirror image both get the whole of a poke" {
  uneven = Design {
    reaches: [66, 70, 44, 60, 62],
    height: 140,
    grams: 140,
    weight_x: 5,
    weight_y: 10,
  }

  (design, side) = each((uneven, 1.0), (uneven.mirrored(), -1.0))
  expect poked(design, 6.75 * side, side).swing.is_near(14.0, 0.5)
  expect poked(design, 6.75 * side, -side).swing.is_near(8.0, 0.5)
}

test "a poke to either side swings Pip 33°, Dozy 75° and Tilly 33°" {
  (member, rest, swing) = each((Member.pip, 0.0, 33.0), (:dozy, 0.0, 75.0), (:tilly, 18.25, 33.0))
  expect poked(first_design(member), rest, each(1.0, -1.0)).swing.is_near(swing, 1.0)
}

type Pusher = tap | poke | car | twin

// The car or the twin starts `gap` millimeters short of a square hit, and `miss` off that line. Its
// slant is in radians, and is positive toward the player.
data Push { by: Pusher, speed: F64, gap: F64, miss: F64 = 0.0, slant: F64 = 0.0 }

fn Scene.push(edit self, push: Push, side: F64) {
  (cone, pose) = (@cones[0], @lot.poses[0])
  brim = cone.design.brim_radius()
  way = Vector { x: push.slant.cos() * side, y: push.slant.sin() }
  miss = Vector { x: -way.y * side, y: way.x * side } * push.miss
  match push.by {
    :tap => {
      grip = Vector { x: -10.0 * side }
      @lot.hands[1] = Hand { grip: :cone(:pip, grip), stroke: Stroke(pose.hub(cone) + grip) }
      @lot.lift_hand(@cones, 1)
    }
    :poke => @lot.poke(@cones, :pip, to_right: side > 0.0)
    :car => @send_car(miss - way * (110.0 + brim + push.gap), way * push.speed)
    :twin => {
      spot = pose.spot + miss - way * (2.0 * brim + push.gap)
      @lot.poses.push(Pose { ..pose, spot, velocity: way * push.speed })
      @cones.push(cone)
    }
  }
}

fn in_mirror(spot: Vector) -> Vector { Vector { ..spot, x: ground.width - spot.x } }

// The mirror image of a scene in which nothing is moving yet.
fn Scene.mirrored(self) -> Scene {
  cones = @cones.map(it => Cone(it.design.mirrored()))
  poses = List.filled_by(cones.size, i => {
    pose = @lot.poses[i]
    Pose { spot: in_mirror(pose.spot), rocking: at_rest(cones[i], -degrees(pose.rocking.tilt)) }
  })

  car = Car { spot: in_mirror(@lot.car.spot), heading: pi - @lot.car.heading }
  Scene { cones, lot: Lot { poses, car } }
}

fn expect_mirrored(one: Outcome, other: Outcome) {
  expect one.swing.is_near(other.swing, 0.5)
  expect is_same_angle(one.end, -other.end)
}

type Speed = Int where 300 <= it <= 1650
type Notch = Int where -1 <= it <= 1

test "a cone and its mirror image, pushed in mirrored ways, rock alike and end on mirrored rests" (
  recipe: Recipe,
  seed: u32,
  by: Pusher,
  speed: Speed,
  miss: Notch,
  slant: Notch,
  car_turns_round: Bool,
  place: (Notch, Notch),
) {
  push = Push { by, speed: F64(speed), gap: 5.0, miss: 40.0 * F64(miss), slant: 0.7 * F64(slant) }

  // The cone is near a side of the lot or in the middle, and on a curb or clear of both.
  offset = Vector { x: 380.0 * F64(place.0), y: 450.0 * F64(place.1) }
  for cone in [recipe.cone(), Cone(surprise(Int(seed), true))] {
    for rest in cone.rests().map(it => degrees(it.tilt)) {
      for side in [1.0, -1.0] {
        var scene = resting(cone, rest)
        scene.lot.poses[0].spot += offset
        var mirrored = scene.mirrored()
        scene.push(push, side)
        mirrored.push(push, -side)
        if car_turns_round {
          scene.lot.car.heading += pi
          mirrored.lot.car.heading -= pi
        }

        expect_mirrored(scene.play_out(), mirrored.play_out())
      }
    }
  }
}

// The spin that each would give an ordinary cone, whose inertia is 2200, at 400 mm a second.
table usual_spin(by: Pusher) -> F64 {
  :tap or :poke => 5.0
  :car          => 3.0
  :twin         => 2.1
}

test "on any rest and from either side, a cone sets off with all of a push's energy" (
  recipe: Recipe,
) {
  cone = recipe.cone()
  for rest in cone.rests() {
    for by in Pusher.all {
      for side in [1.0, -1.0] {
        var scene = resting(cone, degrees(rest.tilt))
        scene.push(Push { by, speed: 400.0, gap: -0.001 }, side)
        scene.lot.advance(scene.cones, 1e-5)
        rocking = scene.lot.poses[0].rocking
        spin = rocking.spin * (inertia(cone, cone.lift(rocking.tilt)) / 2200.0).sqrt()
        expect spin.is_near(usual_spin(by) * side, 0.01)
      }
    }
  }
}

test "a cone that's hit from both sides at once rocks as its mirror image does" (recipe: Recipe) {
  cone = recipe.cone()
  for rest in cone.rests().map(it => degrees(it.tilt)) {
    var scene = resting(cone, rest)
    var mirrored = scene.mirrored()
    for (speed, side) in [(900.0, 1.0), (100.0, -1.0)] {
      scene.push(Push { by: :twin, speed, gap: -1.0 }, side)
      mirrored.push(Push { by: :twin, speed, gap: -1.0 }, -side)
    }

    expect_mirrored(scene.play_out(), mirrored.play_out())
  }
}

test "a cone that's hit along with a neighbor rocks as it does in a mirror" (
  recipe: Recipe,
  speed: Speed,
  is_car: Bool,
  slant: Notch,
  is_steep: Bool,
) {
  // A steep push comes almost from the front or the back, at two cones in one row.
  angle = F64(slant) * if is_steep { 1.57 } else { 0.7 }
  cone = recipe.cone()
  apart = 2.0 * cone.design.brim_radius() + 2.0
  by: Pusher = if is_car { :car } else { :twin }
  push = Push { by, speed: F64(speed), gap: 0.0, miss: apart / 2.0, slant: angle }
  for rest in cone.rests().map(it => degrees(it.tilt)) {
    for side in [1.0, -1.0] {
      var scene = resting(cone, rest)
      beside = Vector { y: apart }.turned(angle)
      scene.add_neighbor(Vector { x: beside.x * side + 0.5, y: beside.y.round() })
      var mirrored = scene.mirrored()
      scene.push(push, side)
      mirrored.push(push, -side)
      expect_mirrored(scene.play_out(), mirrored.play_out())
    }
  }
}

test "a tap on a cone's exact middle tips it to the right" {
  var scene = resting(Cone(first_design(:brick)), 0.0)
  scene.push(Push { by: :tap, speed: 0.0, gap: 0.0 }, 0.0)
  expect scene.lot.poses[0].rocking.spin > 0.0
}

test "from exactly in front or behind, the car's nose or its side tips a cone to the right" (
  place: u8,
) {
  (way, is_broadside) = (Vector { y: each(1.0, -1.0) }, each(false, true))
  var scene = resting(Cone(first_design(:brick)), 0.0)
  scene.lot.poses[0].spot.x = 140.0 + each(0.43, 4.3) * F64(place)
  scene.send_car(way * -170.0, way * 450.0)
  if is_broadside {
    scene.send_car(Vector { x: 0.37 * F64(place) - 47.0 } - way * 120.0, way * 450.0)
    scene.lot.car.heading = 0.0
  }

  scene.lot.advance(scene.cones, tick)
  expect scene.lot.poses[0].rocking.spin > 0.0
}

test "a cone that's hit by another from exactly in front or behind tips to the left" {
  var scene = resting(Cone(first_design(:brick)), 0.0)
  scene.push(Push { by: :twin, speed: 450.0, gap: -1.0, slant: each(pi, -pi) / 2.0 }, 1.0)
  scene.lot.advance(scene.cones, tick)
  expect scene.lot.poses[0].rocking.spin < 0.0 and scene.lot.poses[1].rocking.spin > 0.0
}
