// The toy car, which goes wherever it's pushed and swings round to face that way.
import math { pi }
import ./ground
import ./vector { Vector, wrapped }

// To a cone, the car is everything within `radius` of the line between its axles.
pub const radius = 58.0
const half_wheelbase = 52.0

const top_speed = 1650.0
const rolling_friction = 520.0
const turning_rate = 14.0

pub data Car {
  spot: Vector = Vector { x: 170.0, y: 600.0 },
  velocity: Vector = Vector {},
  heading: F64 = 0.0,
}

// The point between the axles that's nearest to a place on the ground.
pub fn Car.nearest_to(self, place: Vector) -> Vector {
  axle = Vector { x: half_wheelbase }.turned(@heading)
  place.nearest_on_line(@spot - axle, @spot + axle)
}

// Roughly how far inside the car's drawing a point of the picture is. It's negative outside.
pub fn Car.depth_in_picture(self, point: Vector) -> F64 {
  place = ground.from_picture(point + Vector { y: 40.0 })
  radius + 25.0 - (place - @nearest_to(place)).length()
}

// The pull is like a stiff spring's, so a quick flick sends the car on by itself.
pub fn Car.pull_toward(edit self, goal: Vector, seconds: F64) {
  @velocity += ((goal - @spot) * 170.0 - @velocity * 22.0) * seconds
}

pub fn Car.drive(edit self, direction: Vector, seconds: F64) {
  @velocity += (direction.with_length(top_speed) - @velocity) * (2.2 * seconds)
}

pub fn Car.shove(edit self, way: Vector, share: F64 = 1.0) {
  @velocity = way.with_length(top_speed * share)
}

pub fn Car.advance(edit self, seconds: F64) {
  @velocity = @velocity.limited_to(top_speed).shortened(rolling_friction * seconds)
  @spot += @velocity * seconds
  ground.bounce(edit @spot, edit @velocity)

  // To turn right round, it swings its nose away from the player, whichever side it was facing.
  var turn = wrapped(@velocity.angle() - @heading)
  if turn.abs() > pi - 1e-9 {
    turn = if @velocity.x > 0.0 { pi } else { -pi }
  }

  // A car that's barely moving doesn't swing round for every little jiggle.
  grip = min(@velocity.length() / 500.0, 1.0)
  @heading += turn * turning_rate * grip * seconds
}

pub fn Car.is_still(self) -> Bool { @velocity == Vector {} }
