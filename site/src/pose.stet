// Where one cone is in the lot, and how it's moving.
import ./cone { Cone }
import ./ground
import ./rocking { Rocking, gravity, inertia }
import ./vector { Vector, wrapped }

const sliding_friction = 3400.0
const fastest_slide = 1700.0
const spin_kept_on_landing = 0.6

// The inertia of an ordinary cone that's standing up.
const usual_inertia = 2200.0

pub data Pose {
  // The place on the ground that's under the hub, and how fast it's sliding.
  spot: Vector,
  velocity: Vector = Vector {},
  // How far it is off the ground, and how fast that's growing.
  hop: F64 = 0.0,
  climb: F64 = 0.0,
  rocking: Rocking = Rocking {},
}

pub Pose is Ordered

// Where the hub is in the picture.
pub fn Pose.hub(self, cone: Cone) -> Vector {
  ground.to_picture(@spot) - Vector { y: cone.hub_height(@rocking.tilt) + @hop }
}

// Turns a point of the picture into the cone's own coordinates.
pub fn Pose.to_cone(self, cone: Cone, point: Vector) -> Vector {
  (point - @hub(cone)).turned(-@rocking.tilt)
}

// Gives the cone the energy that would spin an ordinary one at `spin`.
pub fn Pose.knock(edit self, cone: Cone, spin: F64) {
  share = (usual_inertia / inertia(cone, cone.lift(@rocking.tilt, spin: spin))).sqrt()
  @rocking.set_spin(@rocking.spin + spin * share)
}

// Only a hard hit lifts a cone, and only one that's on the ground.
pub fn Pose.toss(edit self, speed: F64) {
  if @hop == 0.0 and speed > 150.0 { @climb = speed }
}

pub fn Pose.is_in_air(self) -> Bool { @hop > 0.0 or @climb > 0.0 }

pub fn Pose.advance(edit self, cone: Cone, seconds: F64) {
  if @is_in_air() {
    @fly(seconds)
  } else {
    @rocking.roll(cone, seconds)
    @spot.x += @rocking.spin * cone.hub_height(@rocking.tilt) * seconds
  }

  @velocity = @velocity.limited_to(fastest_slide).shortened(sliding_friction * seconds)
  @spot += @velocity * seconds
  @keep_in_lot(cone)
}

fn Pose.fly(edit self, seconds: F64) {
  @rocking.tilt = wrapped(@rocking.tilt + @rocking.spin * seconds)
  @climb -= gravity * seconds
  @hop = max(@hop + @climb * seconds, 0.0)
  if @hop == 0.0 {
    @climb = 0.0
    @rocking.spin *= spin_kept_on_landing
  }
}

// The tip has to stay in the picture too, when the cone leans toward an edge.
pub fn Pose.keep_in_lot(edit self, cone: Cone) {
  overhang = cone.design.tip().turned(@rocking.tilt).x
  @spot.x = @spot.x.clamp(15.0 - overhang, ground.width - 15.0 - overhang)
  ground.bounce(edit @spot, edit @velocity)
}

pub fn Pose.is_still(self) -> Bool {
  @rocking.is_at_rest and @velocity == Vector {} and @hop == 0.0
}
