// A finger or a mouse that's pulling on a thing in play. Its points are in the picture.
import ./car { Car }
import ./cast { Member, Thing }
import ./cone { Cone }
import ./ground
import ./holding { Holder, Stroke }
import ./pose { Pose }
import ./vector { Vector, wrapped }

// How quickly a held cone catches up with the hand, as a share of the gap each second.
const eagerness = 22.0

// The point that was gripped. A cone's is in the cone's own coordinates, so it turns with the cone.
pub type Grip = car(from_spot: Vector) | cone(member: Member, from_hub: Vector)

pub data Hand { grip: Grip, stroke: Stroke }

pub Hand is Holder {
  fn holds(self) -> Thing {
    if @grip is :cone(member, _) { :cone(member) } else { :car }
  }
}

pub fn Hand.pull_car(self, from_spot: Vector, edit car: Car, seconds: F64) {
  car.pull_toward(ground.from_picture(@stroke.at - from_spot), seconds)
}

// A cone is tipped by its body, and carried by its base.
pub fn Hand.pull_cone(self, from_hub: Vector, cone: Cone, edit pose: Pose) {
  if not @stroke.has_moved { return }
  hub_to_hand = @stroke.at - pose.hub(cone)
  if from_hub.y < 0.0 {
    // Close to the hub, a tiny move would swing the cone right round, so the pull fades there.
    leverage = min(hub_to_hand.length() / 60.0, 1.0)
    turn = wrapped(hub_to_hand.angle() - from_hub.angle() - pose.rocking.tilt)
    pose.rocking.set_spin(turn * eagerness * leverage)
  } else {
    gap = hub_to_hand - from_hub.turned(pose.rocking.tilt)
    pose.velocity = Vector { x: gap.x, y: gap.y / ground.squash } * eagerness
  }
}
