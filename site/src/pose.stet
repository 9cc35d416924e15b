// Where one cone is in the lot, and how it's moving.
import ./cone { Cone }
import ./ground
import ./rocking { Rocking, inertia }
import ./vector { Vector }

const sliding_friction = 2600.0
const fastest_slide = 1700.0

// The inertia of an ordinary cone that's standing up.
const usual_inertia = 2200.0

pub data Pose {
  // The place on the ground that's under the hub, and how fast it's sliding.
  spot: Vector,
  velocity: Vector = Vector {},
  rocking: Rocking = Rocking {},
}

// Where the hub is in the picture.
pub fn Pose.hub(self, cone: Cone) -> Vector {
  ground.to_picture(@spot) - Vector { y: cone.hub_height(@rocking.tilt) }
}

// Turns a point of the picture into the cone's own coordinates.
pub fn Pose.to_cone(self, cone: Cone, point: Vector) -> Vector {
  (point - @hub(cone)).turned(-@rocking.tilt)
}

// Gives the cone the energy that would spin an ordinary one at `spin`.
pub fn Pose.knock(edit self, cone: Cone, spin: F64) {
  share = (usual_inertia / inertia(cone, cone.lift(@rocking.tilt))).sqrt()
  @rocking.set_spin(@rocking.spin + spin * share)
}

pub fn Pose.advance(edit self, cone: Cone, seconds: F64) {
  if @is_still() { return }
  @rocking.roll(cone, seconds)
  @spot.x += @rocking.spin * cone.hub_height(@rocking.tilt) * seconds
  @velocity = @velocity.limited_to(fastest_slide).shortened(sliding_friction * seconds)
  @spot += @velocity * seconds
  @keep_in_lot(cone)
}

// The tip has to stay in the picture too, when the cone leans toward an edge.
fn Pose.keep_in_lot(edit self, cone: Cone) {
  overhang = cone.design.tip().turned(@rocking.tilt).x
  @spot.x = @spot.x.clamp(15.0 - overhang, ground.width - 15.0 - overhang)
  ground.bounce(edit @spot, edit @velocity)
}

pub fn Pose.is_still(self) -> Bool { @rocking.is_at_rest and @velocity == Vector {} }
