// Everything that moves in the parking lot. Its lists are in the order of `Member.all`.
import ./cast { Member }
import ./cone { Cone }
import ./pose { Pose }
import ./rocking { Rocking, tick }

pub data Lot { poses: List<Pose> }

// Each cone is put down on its parking spot a little crooked, so that it shows what it's like.
pub fn Lot.new() -> Lot {
  poses = Member.all.map(member => {
    tilt = if Int(member) % 2 == 0 { 0.3 } else { -0.3 }
    Pose { spot: member.parking_spot(), rocking: Rocking { tilt } }
  })

  Lot { poses }
}

pub fn Lot.pose(self, member: Member) -> edit Pose { @poses[Int(member)] }

pub fn Lot.is_still(self) -> Bool { @poses.all(it => it.is_still()) }

pub fn Lot.advance(edit self, cones: [Cone], seconds: F64) {
  ticks = (seconds / tick).ceil()
  for _ in 0..ticks.to_int_clamped() { @step(cones, seconds / ticks) }
}

fn Lot.step(edit self, cones: [Cone], seconds: F64) {
  for i, cone in cones { @poses[i].advance(cone, seconds) }
}
