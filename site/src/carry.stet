// A finger or a mouse that's holding a thing in a set-up, where nothing tips or lags behind.
import ./cast { Thing }
import ./ground
import ./holding { Holder, Stroke }
import ./vector { Vector }

pub type Carry {
  thing: Thing,
  // The point of the picture that was gripped, measured from the thing's spot.
  from_spot: Vector,
  // It's on the ground, so that a thing can be carried as short a way back as it can sideways.
  stroke: Stroke,
  // Where on the ground the thing is wanted. It's none while the press may still be a tap.
  pub readonly goal: Vector? = none,
}

pub Carry is Holder {
  fn holds(self) -> Thing { @thing }
}

// `spot` is where the thing stands on the ground, and `point` is where the picture was pressed.
pub fn Carry.new(thing: Thing, spot: Vector, point: Vector) -> Carry {
  Carry {
    thing,
    from_spot: point - ground.to_picture(spot),
    stroke: Stroke(ground.from_picture(point)),
  }
}

pub fn Carry.follow(edit self, point: Vector) {
  @stroke.move_to(ground.from_picture(point))
  if @stroke.has_moved { @goal = ground.from_picture(point - @from_spot) }
}
