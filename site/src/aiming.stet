// The arrow that shows a shot's aim and power. It lies on the ground, and grows with the power.
import ./ground
import ./shot { Aim, Power, Shot, aim_of, full_power }
import ./vector { Vector }

// The arrow starts at the car's nose.
pub const tail = 120.0
const length_per_power = 33.0

// The knob on its head, in the picture's units.
pub const knob_radius = 34.0

// The knob is small on a phone, so a press on bare ground this far from its edge still takes it.
const knob_margin = 64.0

pub data Arrow { car: Vector, heading: F64, power: Power, length: F64 }

// An arrow that would leave the picture is cut short, so that its knob can be read and reached.
pub fn Arrow.new(shot: Shot, car: Vector) -> Arrow {
  var arrow = Arrow {
    car,
    heading: shot.heading(),
    power: shot.power,
    length: tail + length_per_power * F64(shot.power),
  }

  while not is_in_picture(arrow.knob()) { arrow.length -= 1.0 }

  arrow
}

fn is_in_picture(knob: Vector) -> Bool {
  knob_radius <= knob.x <= ground.width - knob_radius
    and knob_radius <= knob.y <= ground.picture_height - knob_radius
}

// Where the knob is in the picture.
pub fn Arrow.knob(self) -> Vector {
  ground.to_picture(@car + Vector { x: @length }.turned(@heading))
}

pub fn Arrow.takes_press(self, point: Vector, is_on_thing: Bool) -> Bool {
  (point - @knob()).length() <= knob_radius + if is_on_thing { 0.0 } else { knob_margin }
}

// The aim and the power once the knob has been dragged this far across the picture.
pub fn Arrow.dragged(self, by: Vector) -> (Aim, Power) {
  reach = ground.from_picture(@knob() + by) - @car
  power = F64(@power) + (reach.length() - @length) / length_per_power
  degrees = -reach.angle().to_degrees()
  (aim_of(degrees.round().to_int_clamped()), power.round().to_int_clamped(1, full_power))
}
