// Everything that moves in the parking lot. Its lists are in the order of `Member.all`.
import ./cast { Member }
import ./cone { Cone }
import ./hand { Hand, slack }
import ./pose { Pose }
import ./rocking { Rocking, tick }
import ./vector { Vector }

pub data Lot {
  poses: List<Pose>,
  // The hands that are down, by the browser's id for each pointer.
  hands: Map<Int, Hand> = Map(),
}

// Each cone is put down on its parking spot a little crooked, so that it shows what it's like.
pub fn Lot.new() -> Lot {
  poses = Member.all.map(member => {
    tilt = if Int(member) % 2 == 0 { 0.3 } else { -0.3 }
    Pose { spot: member.parking_spot(), rocking: Rocking { tilt } }
  })

  Lot { poses }
}

pub fn Lot.pose(self, member: Member) -> edit Pose { @poses[Int(member)] }

pub fn Lot.is_still(self) -> Bool { @hands.is_empty() and @poses.all(it => it.is_still()) }

// The cone that's drawn at a point of the picture. Failing that, it's one that's very near.
pub fn Lot.cone_at(self, cones: [Cone], point: Vector) -> Member? {
  for margin in [0.0, slack] {
    touched = Member.all.filter(member => {
      cone = cones[Int(member)]
      cone.polygon.depth(@pose(member).to_cone(cone, point)) >= -margin
    })

    if touched.max_by(member => @pose(member).spot.y) is some(nearest) { return nearest }
  }

  none
}

// A thing can only be held by one hand, so a second that takes hold of it replaces the first.
pub fn Lot.press(edit self, cones: [Cone], id: Int, point: Vector) {
  member = @cone_at(cones, point) else return
  @hands.retain((_, other) => other.member != member)
  @hands[id] = Hand.on_cone(member, cones[Int(member)], @pose(member), point)
}

pub fn Lot.move_hand(edit self, id: Int, point: Vector) {
  if edit @hands.get(id) is some(hand) { hand.move_to(point) }
}

pub fn Lot.lift_hand(edit self, cones: [Cone], id: Int) {
  hand = @hands.swap_remove(id) else return
  hand.let_go(cones[Int(hand.member)], edit @pose(hand.member))
}

pub fn Lot.advance(edit self, cones: [Cone], seconds: F64) {
  ticks = (seconds / tick).ceil()
  for _ in 0..ticks.to_int_clamped() { @step(cones, seconds / ticks) }
}

fn Lot.step(edit self, cones: [Cone], seconds: F64) {
  for _, hand in @hands {
    hand.pull(cones[Int(hand.member)], edit @poses[Int(hand.member)])
  }

  for i, cone in cones { @poses[i].advance(cone, seconds) }
}
