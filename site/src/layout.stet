// Where things stand when a shot is set up with the cones as they are now.
import ./car
import ./car { Car }
import ./cast { Member, Thing, things }
import ./cone { Cone }
import ./ground
import ./lot { Lot }
import ./pose { Pose }
import ./rocking { Rocking, is_resting_mark }
import ./shot { Place, Shot }
import ./vector { Vector }

// Things are put down on a grid this many millimeters wide, so that a hand can find a place again.
pub const grid = 5.0

// A thing on the ground. Its angle is the car's heading or a cone's tilt.
data Piece { thing: Thing, spot: Vector, angle: F64 }

fn Piece.new(shot: Shot, cones: [Cone], thing: Thing) -> Piece {
  angle = match thing {
    :car => shot.heading()
    :cone(member) => shot.stands[Int(member)].starting_tilt(cones[Int(member)])
  }

  Piece { thing, spot: shot.place(thing).spot(), angle }
}

fn Piece.car(self) -> Car { Car { spot: @spot, heading: @angle } }

fn Piece.pose(self) -> Pose {
  Pose { spot: @spot, rocking: Rocking { tilt: @angle, is_at_rest: true } }
}

// The nearest spot that the edges allow.
fn Piece.spot_inside(self, cones: [Cone]) -> Vector {
  var pose = @pose()
  match @thing {
    :car => ground.bounce(edit pose.spot, edit pose.velocity)
    :cone(member) => pose.keep_in_lot(cones[Int(member)])
  }

  pose.spot
}

// How far a spot is from the ground that the thing covers. It's negative inside.
fn Piece.distance_to(self, cones: [Cone], spot: Vector) -> F64 {
  match @thing {
    :car => (spot - @car().nearest_to(spot)).length() - car.radius
    :cone(member) => (spot - @spot).length() - cones[Int(member)].design.brim_radius()
  }
}

fn are_apart(cones: [Cone], one: Piece, other: Piece) -> Bool {
  (round, beside) = if one.thing == :car { (other, one) } else { (one, other) }
  :cone(member) = round.thing else panic("there's only one car")
  beside.distance_to(cones, round.spot) >= cones[Int(member)].design.brim_radius()
}

fn Piece.fits(self, cones: [Cone], others: [Piece]) -> Bool {
  @spot_inside(cones) == @spot and others.all(it => are_apart(cones, self, it))
}

// There's always a place, since eight of the widest things rule out less ground than the lot has.
fn Piece.nearest_fit(self, cones: [Cone], others: [Piece]) -> Piece {
  var reach = 1
  loop {
    var best: Piece? = none, least = reach * reach + 1
    for down in -reach..=reach {
      for across in -reach..=reach {
        distance = down * down + across * across
        if distance >= least { continue }
        moved = Piece { ..self, spot: @spot + Vector { x: F64(across), y: F64(down) } * grid }
        if moved.fits(cones, others) { (best, least) = (moved, distance) }
      }
    }

    if best is some(found) { return found }
    reach *= 2
  }
}

// All that can stay are placed before any is moved, so one that's moved never crowds out another.
fn fit_in(cones: [Cone], take placed: List<Piece>, pieces: [Piece]) -> List<Piece> {
  var crowded = List<Piece>()
  for piece in pieces {
    if piece.fits(cones, placed) { placed.push(piece) } else { crowded.push(piece) }
  }

  for piece in crowded { placed.push(piece.nearest_fit(cones, placed)) }

  placed
}

// The car comes first, and then the cones from back to front, so their names decide nothing.
fn arrange(shot: Shot, cones: [Cone]) -> List<Piece> {
  pieces = things
    .map(it => Piece(shot, cones, it))
    .sorted_by(it => (it.thing != :car, it.spot.y, it.spot.x))

  fit_in(cones, [], pieces)
}

// All eight cones are still, and each is on one of its own resting marks.
pub spec fn are_on_marks(poses: [Pose], cones: [Cone]) -> Bool {
  poses.size == 8
    and (every i in 0..8 {
      poses[i].is_still()
        and poses[i].rocking.spin == 0.0
        and poses[i].climb == 0.0
        and is_resting_mark(cones[i], poses[i].rocking.tilt)
    })
}

// The lot as a run begins, before the car sets off.
pub fn lay_out(shot: Shot, cones: [Cone]) -> Lot {
  require cones.size == 8
  claim are_on_marks(result.poses, cones)

  var lot = Lot {
    poses: Member.all.map(member => Piece(shot, cones, :cone(member)).pose()),
    car: Piece(shot, cones, :car).car(),
  }

  for piece in arrange(shot, cones) { lot.spot(piece.thing) = piece.spot }

  lot
}

// Where a thing is while it's being carried to `goal`. It can pass over others, but not an edge.
pub fn carried_spot(shot: Shot, cones: [Cone], thing: Thing, goal: Vector) -> Vector {
  Piece { ..Piece(shot, cones, thing), spot: goal }.spot_inside(cones)
}

// The shot once a thing has been let go at `goal`. Every other thing's place becomes the one that
// it's shown at, or one that had made room would jump back. Those that are still being `carried`
// take up no ground, and their places make way. A thing that doesn't move changes nothing.
pub fn after_move(
  take shot: Shot,
  cones: [Cone],
  thing: Thing,
  goal: Vector,
  carried: [Thing] = [],
) -> Shot {
  steps = carried_spot(shot, cones, thing, goal) / grid
  spot = Vector { x: steps.x.round(), y: steps.y.round() } * grid
  shown = arrange(shot, cones)
  others = shown.filter(it => it.thing != thing)
  standing = others.filter(it => not carried.has(it.thing))
  moved = Piece { ..Piece(shot, cones, thing), spot }.nearest_fit(cones, standing)
  if shown.has(moved) { return shot }

  for piece in fit_in(cones, standing + [moved], others.filter(it => carried.has(it.thing))) {
    shot.place(piece.thing) = Place.at(piece.spot)
  }

  shot
}
