// The car's horn, and the fright that it gives the cones. A fright is only drawn over the lot and
// never moves anything in it, since a real hop would change how a run ends.
import ./cast { Member, Thing }
import ./lot { Lot }
import ./rocking { gravity }

// In millimeters.
const reach = 400.0
const hop_height = 30.0

const hop_seconds = (8.0 * hop_height / gravity).sqrt()

// How long "Beep!" shows, and a cone looks startled.
pub const honk_seconds = 0.7

// How many more seconds a cone looks startled for, and how many until it lands.
data Fright { startle_left: F64 = 0.0, hop_left: F64 = 0.0 }

// The frights are in the order of `Member.all`, and none outlasts the beep.
pub type Horn { pub readonly beep_left: F64, frights: [Fright; 8] }

pub fn Horn.new() -> Horn { Horn { beep_left: 0.0, frights: [Fright {}; 8] } }

pub fn Horn.is_quiet(self) -> Bool { @beep_left == 0.0 }

pub fn Horn.has_startled(self, member: Member) -> Bool { @frights[Int(member)].startle_left > 0.0 }

spec fn is_in_earshot(lot: Lot, i: Int) -> Bool {
  (across, deep) = (lot.poses[i].spot.x - lot.car.spot.x, lot.poses[i].spot.y - lot.car.spot.y)
  (across * across + deep * deep).sqrt() <= 400.0
}

spec fn is_free_to_hop(horn: Horn, lot: Lot, held_in_set_up: [Thing], i: Int) -> Bool {
  not (horn.frights[i].hop_left > 0.0 or lot.poses[i].hop > 0.0 or lot.poses[i].climb > 0.0)
    and (every _, hand in lot.hands {
      if hand.grip is :cone(member, _) { member != Member.all[i] }
    })
    and (every thing in held_in_set_up { thing != :cone(Member.all[i]) })
}

// It can only read the lot, and it's given neither the designs nor the shot.
pub fn Horn.honk(edit self, lot: Lot, held_in_set_up: [Thing] = []) {
  require lot.poses.size == 8

  // It startles every cone within 400 mm of the car, and does nothing to any other.
  claim every i in 0..8 {
    if is_in_earshot(lot, i) {
      @has_startled(Member.all[i])
    } else {
      identical(@frights[i], (old @frights)[i])
    }
  }

  // It starts a hop just where one can start, so honks never add up to a higher one.
  claim every i in 0..8 {
    starts = is_in_earshot(lot, i) and is_free_to_hop(old self, lot, held_in_set_up, i)
    identical(@frights[i].hop_left, if starts { hop_seconds } else { (old @frights)[i].hop_left })
  }

  @beep_left = honk_seconds
  for i, member in Member.all {
    pose = lot.poses[i]
    if (pose.spot - lot.car.spot).length() <= reach {
      is_in_air = pose.is_in_air() or @frights[i].hop_left > 0.0
      is_held = lot.is_held(member) or held_in_set_up.has(:cone(member))
      @frights[i].startle_left = honk_seconds
      if not is_in_air and not is_held { @frights[i].hop_left = hop_seconds }
    }
  }
}

pub fn Horn.advance(edit self, seconds: F64) {
  @beep_left = max(@beep_left - seconds, 0.0)
  for edit fright in @frights {
    fright.startle_left = max(fright.startle_left - seconds, 0.0)
    fright.hop_left = max(fright.hop_left - seconds, 0.0)
  }
}

// The lot as it's drawn. A cone that's tossed by a hit in the middle of a hop shows the higher one.
pub fn Horn.lift_cones(self, take lot: Lot) -> Lot {
  for i, fright in @frights {
    height = gravity / 2.0 * fright.hop_left * (hop_seconds - fright.hop_left)
    lot.poses[i].hop = max(lot.poses[i].hop, height)
  }

  lot
}
