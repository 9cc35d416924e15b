// Everything that moves in the parking lot. Its lists are in the order of `Member.all`.
import ./bumps
import ./car { Car }
import ./cast { Member, Thing, things }
import ./cone { Cone }
import ./ground
import ./hand { Grip, Hand }
import ./holding { Stroke, take_hold }
import ./pose { Pose }
import ./rocking { Rocking, tick }
import ./vector { Vector }

const poke_spin = 5.0
const softest_bonk = 200.0
const path_half_width = 105.0

// A press this far outside a thing still counts as on it.
const near_miss = 16.0

// A hit that's still showing its burst. Its strength runs from 0 to 1, and its age is in seconds.
pub data Bonk { key member: Member, spot: Vector, strength: F64, age: F64 = 0.0 }
pub const bonk_seconds = 0.3

pub data Lot {
  poses: List<Pose>,
  car: Car = Car {},
  // The hands that are down, by the browser's id for each pointer.
  hands: Map<Int, Hand> = Map(),
  // The way that the arrow keys are pushing the car.
  steering: Vector = Vector {},
  bonks: List<Bonk> = [],
}

// Each cone is put down on its parking spot a little crooked, so that it shows what it's like.
pub fn Lot.new() -> Lot {
  poses = Member.all.map(member => {
    tilt = if Int(member) % 2 == 0 { 0.3 } else { -0.3 }
    Pose { spot: member.parking_spot(), rocking: Rocking { tilt } }
  })

  Lot { poses }
}

pub fn Lot.pose(self, member: Member) -> edit Pose { @poses[Int(member)] }

pub fn Lot.spot(self, thing: Thing) -> edit Vector {
  match thing {
    :car => @car.spot
    :cone(member) => @pose(member).spot
  }
}

pub fn Lot.is_still(self) -> Bool {
  @hands.is_empty()
    and @bonks.is_empty()
    and @steering == Vector {}
    and @car.is_still()
    and @poses.all(it => it.is_still())
}

pub fn Lot.is_held(self, member: Member) -> Bool {
  @hands.any((_, hand) => hand.holds() == :cone(member))
}

// A cone that has been reshaped may not be able to rest where it was. Any other settles at once.
pub fn Lot.wake_cones(edit self) {
  for edit pose in @poses { pose.rocking.is_at_rest = false }
}

pub fn Lot.back_to_front(self) -> List<Thing> { things.sorted_by(thing => @spot(thing).y) }

// The thing that's drawn at a point of the picture. Failing that, it's one that's very near.
pub fn Lot.thing_at(self, cones: [Cone], point: Vector) -> Thing? {
  for margin in [0.0, near_miss] {
    for thing in reverse @back_to_front() {
      if @depth_in(cones, thing, point) >= -margin { return thing }
    }
  }

  none
}

fn Lot.depth_in(self, cones: [Cone], thing: Thing, point: Vector) -> F64 {
  :cone(member) = thing else return @car.depth_in_picture(point)
  cone = cones[Int(member)]
  cone.polygon.depth(@pose(member).to_cone(cone, point))
}

// The hand that a press at a point would put down. One on bare asphalt calls the car.
pub fn Lot.hand_at(self, cones: [Cone], point: Vector) -> Hand {
  grip: Grip = match @thing_at(cones, point) {
    some(:cone(member)) => :cone(member, @pose(member).to_cone(cones[Int(member)], point))
    some(:car) => :car(point - ground.to_picture(@car.spot))
    none => :car(Vector {})
  }

  Hand { grip, stroke: Stroke(point) }
}

pub fn Lot.press(edit self, id: Int, hand: Hand) { take_hold(edit @hands, id, hand) }

pub fn Lot.move_hand(edit self, id: Int, point: Vector) {
  if edit @hands.get(id) is some(hand) { hand.stroke.move_to(point) }
}

// A tap pushes a cone away from the side that was touched.
pub fn Lot.lift_hand(edit self, cones: [Cone], id: Int) {
  hand = @hands.swap_remove(id) else return
  if not hand.stroke.has_moved and hand.holds() is :cone(member) {
    @poke(cones, member, to_right: hand.stroke.at.x <= @pose(member).spot.x)
  }
}

pub fn Lot.poke(edit self, cones: [Cone], member: Member, to_right: Bool = true) {
  @pose(member).knock(cones[Int(member)], if to_right { poke_spin } else { -poke_spin })
}

// Sends the car whichever way looks likely to do the most damage.
pub fn Lot.shove_car(edit self) {
  ways = List.filled_by(180, i => Vector { x: 1.0 }.turned(F64(i * 2).to_radians()))
  if ways.max_by(way => @damage(way)) is some(way) { @car.shove(way) }
}

// Each cone in the car's path counts, and one that would be hit squarely counts a little more.
fn Lot.damage(self, way: Vector) -> F64 {
  @poses.sum(pose => {
    offset = pose.spot - @car.spot
    miss = way.cross(offset).abs() / path_half_width
    if way.dot(offset) > 0.0 and miss < 1.0 { 2.0 - miss * miss } else { 0.0 }
  })
}

spec fn Lot.has_strays(self) -> Bool {
  ground.is_outside(@car.spot) or (any pose in @poses { ground.is_outside(pose.spot) })
}

pub fn Lot.advance(edit self, cones: [Cone], seconds: F64) {
  // However hard things are hit or pulled, nothing leaves the lot.
  spec began_inside = cones.size == old @poses.size and not (old self).has_strays()
  claim if began_inside { not @has_strays() }
  claim @poses.size == old @poses.size

  for edit bonk in @bonks { bonk.age += seconds }
  @bonks.retain(bonk => bonk.age < bonk_seconds)

  ticks = (seconds / tick).ceil()
  for _ in 0..ticks.to_int_clamped() {
    invariant if began_inside { @poses.size == cones.size and not @has_strays() }

    @push_things(cones, seconds / ticks)
    @collide(cones)
    @car.advance(seconds / ticks)
    for i, cone in cones {
      // A bump can push anything out, but each thing's own move ends by bringing it back.
      invariant every done in 0..min(i, @poses.size) { not ground.is_outside(@poses[done].spot) }

      @poses[i].advance(cone, seconds / ticks)
    }
  }
}

fn Lot.push_things(edit self, cones: [Cone], seconds: F64) {
  claim @poses.size == old @poses.size

  if @steering != Vector {} { @car.drive(@steering, seconds) }
  for _, hand in @hands {
    match hand.grip {
      :car(from_spot) => hand.pull_car(from_spot, edit @car, seconds)
      :cone(member, from_hub) => hand.pull_cone(from_hub, cones[Int(member)], edit @pose(member))
    }
  }
}

fn Lot.collide(edit self, cones: [Cone]) {
  claim @poses.size == old @poses.size

  order = @bumping_order(cones)
  for turn, i in order {
    var speed = bumps.car_meets_cone(edit @car, cones[i], edit @poses[i])
    for j in order[..turn] {
      @poses.edit_two(i, j, (first, second) => {
        speed = max(speed, bumps.cones_meet(cones[i], edit first, cones[j], edit second))
      })
    }

    if speed > softest_bonk { @add_bonk(Member.all[i], speed) }
  }
}

// The order of the bumps decides how a pile-up goes, and which way two cones go when they're
// exactly in line. So it comes from all that can tell them apart, except their names. The later of
// two gets the bonk, so the fastest go first. Next comes what a mirror doesn't change, so that
// neither side is always hit first.
fn Lot.bumping_order(self, cones: [Cone]) -> List<Int> {
  List.filled_by(cones.size, i => i).sorted_by(i => {
    bonk_age = @bonks.first_where(it => Int(it.member) == i)?.age else bonk_seconds
    pose = @poses[i]
    place = (pose.spot.y, (pose.spot.x - @car.spot.x).abs())
    (-pose.velocity.length(), place, pose, cones[i].design, bonk_age)
  })
}

// A cone that's being pushed along is hit at every tick, so it only has one bonk at a time.
fn Lot.add_bonk(edit self, member: Member, speed: F64) {
  if @bonks.any(bonk => bonk.member == member) { return }
  @bonks.push(Bonk { member, spot: @pose(member).spot, strength: min(speed / 1200.0, 1.0) })
}
