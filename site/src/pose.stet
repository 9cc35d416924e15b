// Where one cone is in the lot, and how it's moving.
import ./cone { Cone }
import ./ground
import ./rocking { Rocking }
import ./vector { Vector }

pub data Pose {
  // The place on the ground that's under the hub.
  spot: Vector,
  rocking: Rocking = Rocking {},
}

// Where the hub is in the picture.
pub fn Pose.hub(self, cone: Cone) -> Vector {
  ground.to_picture(@spot) - Vector { y: cone.hub_height(@rocking.tilt) }
}

pub fn Pose.advance(edit self, cone: Cone, seconds: F64) {
  if @rocking.is_at_rest { return }
  @rocking.roll(cone, seconds)
  @spot.x += @rocking.spin * cone.hub_height(@rocking.tilt) * seconds
  @spot = ground.keep_inside(@spot)
}

pub fn Pose.is_still(self) -> Bool { @rocking.is_at_rest }
