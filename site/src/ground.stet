// The asphalt. On the ground, x runs to the right and y runs toward the player.
import ./vector { Vector }

pub const width = 1500.0
pub const depth = 1080.0

// The picture looks down at a slant, so the ground is squashed, and there's scenery behind it.
pub const squash = 0.6
pub const horizon = 232.0
pub const picture_height = 900.0

// These leave room for a cone's body beside its spot, and for the back curb.
const side_margin = 130.0
const end_margin = 90.0

const bounciness = 0.4

pub fn to_picture(spot: Vector) -> Vector { Vector { x: spot.x, y: horizon + spot.y * squash } }

pub fn from_picture(point: Vector) -> Vector {
  Vector { x: point.x, y: (point.y - horizon) / squash }
}

// Whether a spot is past an edge of the asphalt. One that isn't a number is nowhere, and isn't
// past.
pub spec fn is_outside(spot: Vector) -> Bool {
  spot.x < 0.0 or spot.x > width or spot.y < 0.0 or spot.y > depth
}

// Brings a thing that has left the lot back to its edge, and turns it round.
pub fn bounce(edit spot: Vector, edit velocity: Vector) {
  claim not is_outside(spot)

  inside = Vector {
    x: spot.x.clamp(side_margin, width - side_margin),
    y: spot.y.clamp(end_margin, depth - end_margin),
  }

  if (spot.x - inside.x) * velocity.x > 0.0 { velocity.x *= -bounciness }
  if (spot.y - inside.y) * velocity.y > 0.0 { velocity.y *= -bounciness }
  spot = inside
}
