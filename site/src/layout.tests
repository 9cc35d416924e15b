import ./design { Design }
import ./helpers/samples { cones_with, first_cones }
import ./recipes { Crowd }
import ./shot { Stand }

const widest = Design { reaches: [84; 5] }

fn Shot.put(edit self, cones: [Cone], thing: Thing, x: F64, y: F64) {
  self = after_move(self, cones, thing, Vector { x, y })
}

fn first_drop(thing: Thing, goal: Vector) -> Place {
  after_move(Shot.first(), first_cones, thing, goal).place(thing)
}

// The lot's own motion would push apart things that overlap, and bring back one that's outside.
fn stays_put(lot: Lot, cones: [Cone]) -> Bool {
  var later = lot
  later.advance(cones, 0.02)
  lot.is_still() and things.all(it => (later.spot(it) - lot.spot(it)).length() < 1e-9)
}

test "the first shot starts with everything where it was put" {
  lot = lay_out(Shot.first(), first_cones)
  expect things.all(it => lot.spot(it) == Shot.first().place(it).spot())
  expect stays_put(lot, first_cones)
}

test "a cone that has grown starts apart from its neighbor, and goes back when it shrinks" {
  var shot = Shot.first()
  shot.put(first_cones, :cone(:dot), 610.0, 685.0)
  grown = lay_out(shot, cones_with(:pip, widest))
  expect grown.pose(:pip).spot == Vector { x: 500.0, y: 685.0 }
  expect grown.pose(:dot).spot == Vector { x: 635.0, y: 685.0 }
  expect lay_out(shot, first_cones).pose(:dot).spot == Vector { x: 610.0, y: 685.0 }
}

test "a cone that's moved apart doesn't move a third" {
  var shot = Shot.first()
  shot.put(first_cones, :cone(:dot), 610.0, 685.0)
  shot.put(first_cones, :cone(:stretch), 715.0, 685.0)
  lot = lay_out(shot, cones_with(:pip, widest))
  expect things.filter(it => lot.spot(it) != shot.place(it).spot()) == [:cone(:dot)]
}

test "a car that turns its nose into a cone moves the cone, and stays where it is" {
  var shot = Shot.first()
  shot.put(first_cones, :cone(:pip), 170.0, 480.0)
  expect lay_out(shot, first_cones).pose(:pip).spot == Vector { x: 170.0, y: 480.0 }
  shot.aim = 90
  lot = lay_out(shot, first_cones)
  expect lot.car.spot == Vector { x: 170.0, y: 600.0 }
  expect lot.pose(:pip).spot == Vector { x: 170.0, y: 430.0 }
}

test "a thing that's let go on another, or past an edge, takes the nearest free place" {
  on_pip = first_drop(:cone(:dot), Vector { x: 560.0, y: 686.0 })
  expect on_pip == Place { x: 610, y: 685 }
  corner = Vector { x: 9000.0, y: 9000.0 }
  expect first_drop(:car, corner) == Place { x: 1370, y: 990 }

  // Flop lies with its tip 143 mm to the right, and that has to stay 15 mm inside.
  expect first_drop(:cone(:flop), corner) == Place { x: 1340, y: 990 }
}

test "the widest cones and the car all find room, even from one corner" {
  place = each(Place { x: 0, y: 0 }, Place { x: 1500, y: 1080 }, Place { x: 750, y: 540 })
  shot = Shot { stands: [Stand { place }; 8], car: place, aim: 45, power: 1 }
  cones = List.filled(8, Cone(Design { ..widest, height: 200, weight_y: -100 }))
  expect stays_put(lay_out(shot, cones), cones)
}

test "any shot starts still, apart and inside, with each cone on one of its marks" (crowd: Crowd) {
  set_time_limit(120s)
  cones = crowd.designs.map(it => Cone(it))
  lot = lay_out(crowd.shot(), cones)
  expect stays_put(lot, cones)
  for i, pose in lot.poses {
    expect cones[i].rests().any(it => it.tilt == pose.rocking.tilt)
  }
}

test "a thing starts just where it's put, and crowds nothing, whatever else is being carried" (
  crowd: Crowd,
  thing: Thing,
  goal: (u8, u8),
  carried: List<Thing>,
) {
  set_time_limit(120s)
  cones = crowd.designs.map(it => Cone(it))
  spot = Vector { x: F64(goal.0) * 2.0, y: F64(goal.1) * 2.0 }
  shot = after_move(crowd.shot(), cones, thing, spot, carried)
  (shown, lot) = (lay_out(crowd.shot(), cones), lay_out(shot, cones))
  expect shot == crowd.shot() or things.all(it => lot.spot(it) == shot.place(it).spot())
  expect things.all(it => it == thing or carried.has(it) or lot.spot(it) == shown.spot(it))
}

test "moving a thing moves no other, and on free ground it goes just there" (
  crowd: Crowd,
  thing: Thing,
  steps: (i8, i8),
) {
  set_time_limit(120s)
  cones = crowd.designs.map(it => Cone(it))
  var shot = crowd.shot()
  shown = lay_out(shot, cones)
  across = (shown.spot(thing).x / grid).round() + F64(steps.0)
  down = (shown.spot(thing).y / grid).round() + F64(steps.1)
  var wished = copy shown
  wished.spot(thing) = Vector { x: across, y: down } * grid

  shot.put(cones, thing, across * grid, down * grid)
  lot = lay_out(shot, cones)
  expect things.all(it => it == thing or lot.spot(it) == shown.spot(it))
  if stays_put(wished, cones) { expect lot.spot(thing) == wished.spot(thing) }
  if lot.spot(thing) != shown.spot(thing) {
    expect things.all(it => shot.place(it).spot() == lot.spot(it))
  }
}
