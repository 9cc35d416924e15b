// A finger or a mouse that's down on the lot. Its points are in the picture's coordinates.
import ./car { Car }
import ./cast { Member }
import ./cone { Cone }
import ./ground
import ./pose { Pose }
import ./vector { Vector, wrapped }

// A press this far outside a cone still counts, and one that moves less than this is a tap.
pub const slack = 16.0

// How quickly a held cone catches up with the hand, as a share of the gap each second.
const eagerness = 22.0

pub type Thing = car | cone(Member)
pub const things = Member.all.map(member => Thing.cone(member)) + [Thing.car]

pub data Hand {
  holds: Thing,
  // The point that was gripped, measured from the thing's spot, or in play from a cone's hub.
  grip: Vector,
  start: Vector,
  at: Vector,
  has_moved: Bool = false,
}

pub fn Hand.move_to(edit self, point: Vector) {
  @at = point
  if (point - @start).length() > slack { @has_moved = true }
}

// In a set-up the slack is measured along the ground, so that a thing can be carried as short a way
// back or forward as it can sideways.
pub fn Hand.carry_to(edit self, point: Vector) {
  @at = point
  if (ground.from_picture(point) - ground.from_picture(@start)).length() > slack {
    @has_moved = true
  }
}

// A cone is tipped by its body, and carried by its base.
pub fn Hand.pull_cone(self, cone: Cone, edit pose: Pose) {
  if not @has_moved { return }
  from_hub = @at - pose.hub(cone)
  if @grip.y < 0.0 {
    // Close to the hub, a tiny move would swing the cone right round, so the pull fades there.
    leverage = min(from_hub.length() / 60.0, 1.0)
    turn = wrapped(from_hub.angle() - @grip.angle() - pose.rocking.tilt)
    pose.rocking.set_spin(turn * eagerness * leverage)
  } else {
    gap = from_hub - @grip.turned(pose.rocking.tilt)
    pose.velocity = Vector { x: gap.x, y: gap.y / ground.squash } * eagerness
  }
}

// Where on the ground the hand wants a thing that's gripped from its spot.
pub fn Hand.goal(self) -> Vector { ground.from_picture(@at - @grip) }

pub fn Hand.pull_car(self, edit car: Car, seconds: F64) { car.pull_toward(@goal(), seconds) }
