// What happens when things meet. On the ground, a cone takes up the circle that its brim covers.
import math { pi }
import ./car
import ./car { Car }
import ./cone { Cone }
import ./pose { Pose }
import ./vector { Vector }

// How much spin a cone gets for each millimeter a second at which it's hit.
const spin_per_speed = 0.0075

// Which way a push tips a cone. Cones only rock sideways, so a push from the front or the back
// tips one to whichever side it's nearer. If only rounding could tell, that's the right.
fn tipping_share(push: Vector) -> F64 { (0.6 + 0.4 * push.x.abs()).copysign(push.x + 1e-9) }

// The way from one middle to another. If they're in the very same place, any way will do.
fn way_apart(gap: Vector) -> Vector {
  if gap == Vector {} { Vector { x: 1.0 } } else { gap.with_length(1.0) }
}

// Returns how fast they met, which is 0 if they didn't.
pub fn car_meets_cone(edit toy: Car, cone: Cone, edit pose: Pose) -> F64 {
  gap = pose.spot - toy.nearest_to(pose.spot)
  overlap = car.radius + cone.design.brim_radius() - gap.length()
  if overlap <= 0.0 { return 0.0 }
  push = way_apart(gap)
  pose.spot += push * (overlap * 0.8)
  toy.spot -= push * (overlap * 0.2)

  speed = (toy.velocity - pose.velocity).dot(push)
  if speed <= 0.0 { return 0.0 }

  // The nose works like a plow, which throws cones aside and doesn't herd them all along. One
  // that's dead ahead goes toward the player, whichever side the car comes from.
  ahead = toy.velocity.with_length(1.0)
  aside = ahead.turned((pi / 2.0).copysign(ahead.cross(push) + 1e-9 * ahead.x))
  pose.velocity += (push + aside * 0.35) * speed
  toy.velocity -= push * (speed * 0.07)
  pose.knock(cone, speed * spin_per_speed * tipping_share(push))
  pose.toss(speed * 0.3)
  speed
}

// A cone's share of the spin, from how fast it and the other were each moving toward the hit. A
// still cone gets 0.7, the one that hits it gets 0.3, and two that meet head on get half each.
fn spin_share(own_speed: F64, other_speed: F64) -> F64 {
  (own, other) = (max(own_speed, 0.0), max(other_speed, 0.0))
  (0.3 * own + 0.7 * other) / (own + other)
}

// Returns how fast they met, which is 0 if they didn't.
pub fn cones_meet(one: Cone, edit first: Pose, other: Cone, edit second: Pose) -> F64 {
  gap = second.spot - first.spot
  overlap = one.design.brim_radius() + other.design.brim_radius() - gap.length()
  if overlap <= 0.0 { return 0.0 }
  push = way_apart(gap)
  first.spot -= push * (overlap / 2.0)
  second.spot += push * (overlap / 2.0)

  (first_speed, second_speed) = (first.velocity.dot(push), -second.velocity.dot(push))
  speed = first_speed + second_speed
  if speed <= 0.0 { return 0.0 }
  first.velocity -= push * (speed * 0.7)
  second.velocity += push * (speed * 0.7)
  spin = speed * spin_per_speed * tipping_share(push)
  first.knock(one, -spin * spin_share(first_speed, second_speed))
  second.knock(other, spin * spin_share(second_speed, first_speed))
  speed
}
