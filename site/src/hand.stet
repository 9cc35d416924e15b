// A finger or a mouse that's down on the lot. Its points are in the picture's coordinates.
import ./cast { Member }
import ./cone { Cone }
import ./ground
import ./pose { Pose }
import ./vector { Vector, wrapped }

// A press this far outside a cone still counts, and one that moves less than this is a tap.
pub const slack = 16.0

// How quickly a held thing catches up with the hand, as a share of the gap each second.
const eagerness = 22.0
const poke_spin = 5.0

// A cone is tipped by its body, and carried by its base. Each case has the point that was gripped,
// in the cone's own coordinates.
pub type Grip = tipping(Vector) | carrying(Vector)

pub data Hand { member: Member, grip: Grip, start: Vector, at: Vector, has_moved: Bool = false }

pub fn Hand.on_cone(member: Member, cone: Cone, pose: Pose, point: Vector) -> Hand {
  gripped = pose.to_cone(cone, point)
  grip: Grip = if gripped.y < 0.0 { :tipping(gripped) } else { :carrying(gripped) }
  Hand { member, grip, start: point, at: point }
}

pub fn Hand.move_to(edit self, point: Vector) {
  @at = point
  if (point - @start).length() > slack { @has_moved = true }
}

pub fn Hand.pull(self, cone: Cone, edit pose: Pose) {
  if not @has_moved { return }
  from_hub = @at - pose.hub(cone)
  match @grip {
    :tipping(gripped) => {
      // Close to the hub, a tiny move would swing the cone right round, so the pull fades there.
      leverage = min(from_hub.length() / 60.0, 1.0)
      gap = wrapped(from_hub.angle() - gripped.angle() - pose.rocking.tilt)
      pose.rocking.set_spin(gap * eagerness * leverage)
    }
    :carrying(gripped) => {
      gap = from_hub - gripped.turned(pose.rocking.tilt)
      pose.velocity = Vector { x: gap.x, y: gap.y / ground.squash } * eagerness
    }
  }
}

// A tap pushes the cone away from the side that was touched.
pub fn Hand.let_go(self, cone: Cone, edit pose: Pose) {
  if @has_moved { return }
  pose.knock(cone, if @at.x <= pose.hub(cone).x { poke_spin } else { -poke_spin })
}
