// What the player chooses about a shot. It's all whole numbers, so it's saved exactly, and it holds
// nothing of the designs, so reshaping a cone can't change it.
import json { Json }
import ./car { Car }
import ./cast { Member, Thing, things }
import ./cone { Cone }
import ./rocking { is_resting_mark }
import ./vector { Vector }

// In degrees from the right. It's positive away from the player.
pub type Aim = Int where -180 < it <= 180

// In tenths of Shove's speed.
pub const full_power = 10
pub type Power = Int where 1 <= it <= full_power

// A tilt in eighths of a degree, as every mark's is. It's positive to the right.
const half_turn = 1440
pub type Eighths = Int where -half_turn <= it <= half_turn

// A spot on the ground, in millimeters. These bounds are part of what's saved.
pub data Place { x: Int, y: Int } where 0 <= x <= 1500 and 0 <= y <= 1080

// Until a rest is picked, the cone starts on whichever is its lowest.
pub data Stand { place: Place, rest: Eighths? = none }

// The stands are in the order of `Member.all`.
pub data Shot { stands: [Stand; 8], car: Place, aim: Aim, power: Power }
pub Shot is Json

pub fn Place.at(spot: Vector) -> Place { Place { x: whole(spot.x), y: whole(spot.y) } }
pub fn Place.spot(self) -> Vector { Vector { x: F64(@x), y: F64(@y) } }

fn whole(number: F64) -> Int {
  number.round().to_int() else panic("it's always a finite number")
}

pub fn eighths(tilt: F64) -> Eighths { whole(tilt.to_degrees() * 8.0) }

// The same direction, however many turns it's given with.
pub fn aim_of(degrees: Int) -> Aim { 180 - (180 - degrees).floor_mod(360) }

pub fn Shot.first() -> Shot {
  car = Place.at(Car {}.spot)
  var stands = [Stand { place: car }; 8]
  for i, member in Member.all { stands[i].place = Place.at(member.parking_spot()) }

  Shot { stands, car, aim: 0, power: full_power }
}

pub fn Shot.place(self, thing: Thing) -> edit Place {
  match thing {
    :car => @car
    :cone(member) => @stands[Int(member)].place
  }
}

pub fn Shot.copy_places_from(edit self, other: Shot) {
  for thing in things { @place(thing) = other.place(thing) }
}

// The car's heading, which runs clockwise.
pub fn Shot.heading(self) -> F64 { F64(-@aim).to_radians() }

// The rest that the shot asks for. A cone that has been reshaped may no longer have it.
pub fn Stand.pick_or_lowest(self, cone: Cone) -> Eighths { @rest else eighths(cone.lowest_rest()) }

// Where the cone does start: on the resting mark that's nearest to the one asked for, either way
// round. A tie goes to the one nearer upright, and then to the right.
pub fn Stand.starting_tilt(self, cone: Cone) -> F64 {
  claim is_resting_mark(cone, result)

  asked_for = @pick_or_lowest(cone)
  nearest = cone.rests().min_by(mark => {
    rest = eighths(mark.tilt)
    gap = (rest - asked_for).abs()
    (min(gap, 2 * half_turn - gap), rest.abs(), -rest)
  })

  nearest?.tilt else panic("only a wheel has no resting mark")
}
