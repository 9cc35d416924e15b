import ./cast { first_design }
import ./design { Design }
import ./helpers/samples { first_cones }
import ./recipes { Recipe }

type Move = shove | press(u8, u8, Bool) | drag(u8, u8, Bool) | lift(Bool) | steer(i8, i8)

// A point of the picture, or a little way outside it.
fn point(x: u8, y: u8) -> Vector { Vector { x: F64(x) * 7.0 - 100.0, y: F64(y) * 4.0 } }

fn finger(is_second: Bool) -> Int {
  if is_second { 2 } else { 1 }
}

fn Lot.make(edit self, cones: [Cone], move: Move) {
  match move {
    :shove => @shove_car()
    :press(x, y, is_second) => @press(finger(is_second), @hand_at(cones, point(x, y)))
    :drag(x, y, is_second) => @move_hand(finger(is_second), point(x, y))
    :lift(is_second) => @lift_hand(cones, finger(is_second))
    :steer(x, y) => @steering = Vector { x: F64(x), y: F64(y) }
  }
}

test "after any play, everything stops inside the lot, with each cone on a resting mark" (
  recipe: Recipe,
  moves: [Move; 8],
) {
  set_time_limit(120s)
  var cones = first_cones, lot = Lot()
  cones[0] = recipe.cone()
  for move in moves {
    lot.make(cones, move)
    for _ in 0..10 {
      lot.advance(cones, 0.03)
      for spot in lot.poses.map(it => it.spot) + [lot.car.spot] {
        expect 100.0 < spot.x < ground.width - 100.0 and 0.0 < spot.y < ground.depth
      }
    }
  }

  lot.hands.clear()
  lot.steering = Vector {}
  for _ in 0..120 {
    if not lot.is_still() { lot.advance(cones, 1.0) }
  }

  expect lot.is_still()
  for i, pose in lot.poses {
    expect cones[i].rests().any(it => it.tilt == pose.rocking.tilt)
    expect 100.0 < pose.spot.x < ground.width - 100.0 and 0.0 < pose.spot.y < ground.depth
  }
}

test "a cone falls away from the car that hits it" {
  for side in [-1.0, 1.0] {
    var lot = Lot()
    lot.pose(:pip) = Pose { spot: Member.pip.parking_spot() }
    lot.car.spot = lot.pose(:pip).spot - Vector { x: 200.0 * side }
    lot.car.velocity = Vector { x: 1000.0 * side }
    lot.advance(first_cones, 0.15)
    expect lot.pose(:pip).rocking.tilt * side > 0.5 and lot.pose(:pip).hop > 0.0
  }
}

test "a sliding cone passes its knock on to the next" {
  var lot = Lot()
  lot.pose(:dot) = Pose { spot: Member.dot.parking_spot() }
  lot.pose(:pip) = Pose {
    spot: lot.pose(:dot).spot - Vector { x: 130.0 },
    velocity: Vector { x: 900.0 },
  }

  lot.advance(first_cones, 0.15)
  expect lot.pose(:dot).rocking.tilt > 0.2 and lot.pose(:pip).spot.x < lot.pose(:dot).spot.x - 100.0
}

test "a second hand takes the car from the first" {
  var lot = Lot()
  lot.press(1, lot.hand_at(first_cones, Vector { x: 200.0, y: 800.0 }))
  lot.press(2, lot.hand_at(first_cones, Vector { x: 200.0, y: 350.0 }))
  expect lot.hands.keys() == [2]
}

// One cone slides into a still one of the same design, from 130 mm to one side and clear of the
// rest. Returns how many degrees the hitter tips at most, and then the one that it hits.
fn tips_in_slide(cone: Cone, hitter: Member, struck: Member, side: F64 = 1.0) -> (F64, F64) {
  var cones = first_cones, lot = Lot()
  cones[Int(hitter)] = cone
  cones[Int(struck)] = cone
  for i, edit pose in lot.poses { pose.spot = Vector { x: 150.0 + 170.0 * F64(i), y: 100.0 } }
  spot = Vector { x: 750.0, y: 900.0 }
  rocking = Rocking { is_at_rest: true }
  lot.pose(struck) = Pose { spot, rocking }
  lot.pose(hitter) = Pose {
    spot: spot - Vector { x: 130.0 * side },
    velocity: Vector { x: 1000.0 * side },
    rocking,
  }

  var tips = (0.0, 0.0)
  for _ in 0..480 {
    lot.advance(cones, tick)
    tips.0 = max(tips.0, lot.pose(hitter).rocking.tilt.abs().to_degrees())
    tips.1 = max(tips.1, lot.pose(struck).rocking.tilt.abs().to_degrees())
  }

  tips
}

test "twins rock alike whichever is hit, and the one that's hit tips further" {
  (cone, side) = (Cone(first_design(:pip)), each(1.0, -1.0))
  (pip_hitting, dot_hit) = tips_in_slide(cone, :pip, :dot, side)
  (dot_hitting, pip_hit) = tips_in_slide(cone, :dot, :pip, side)
  expect dot_hit.is_near(pip_hit, 1.0) and min(dot_hit, pip_hit) >= 20.0
  expect pip_hitting.is_near(dot_hitting, 1.0) and min(pip_hitting, dot_hitting) > 10.0
  expect pip_hitting <= dot_hit and dot_hitting <= pip_hit
}

test "a cone with a flat bottom tips as far when it's hit from the right as from the left" {
  wide = Design { reaches: [40, 69, 40, 69, 40], height: 100, grams: 50, weight_y: 27 }
  cone = Cone(each(first_design(:brick), wide))
  (_, to_right) = tips_in_slide(cone, :pip, :dot, 1.0)
  (hitting, to_left) = tips_in_slide(cone, :pip, :dot, -1.0)
  expect to_left.is_near(to_right, 0.1) and hitting <= to_left
}

// With so few choices, cones are often in line, in the very same place or moving alike.
type Notch = Int where -1 <= it <= 1
data Entrant { like: Member, place: (Notch, Notch), heading: (Notch, Notch), lean: Notch }

fn Entrant.pose(self) -> Pose {
  Pose {
    spot: Vector { x: 750.0 + 110.0 * F64(@place.0), y: 600.0 + 110.0 * F64(@place.1) },
    velocity: Vector { x: F64(@heading.0), y: F64(@heading.1) } * 700.0,
    rocking: Rocking { tilt: 0.3 * F64(@lean) },
  }
}

// All that a player sees or hears of a pile-up, with each cone known only by its design.
data Outcome { cones: List<Text>, bonks: List<Text>, car: Car }

// The entrants are given their names in order.
fn pile_up(entrants: [Entrant]) -> Outcome {
  cones = entrants.map(it => first_cones[Int(it.like)])
  var lot = Lot {
    poses: entrants.map(it => it.pose()),
    car: Car { spot: Vector { x: 430.0, y: 600.0 }, velocity: Vector { x: 1500.0 } },
  }

  lot.advance(cones, 0.25)
  Outcome {
    cones: List
      .filled_by(cones.size, i => {
        pose = lot.poses[i]
        "{entrants[i].like.name} {pose.spot.svg()} {pose.velocity.svg()} {pose.rocking.tilt}"
      })
      .sorted(),
    bonks: lot.bonks
      .map(it => {
        "{entrants[Int(it.member)].like.name} {it.spot.svg()} {it.strength} {it.age}"
      })
      .sorted(),
    car: lot.car,
  }
}

test "a pile-up goes the same way whatever the cones are called" (
  entrants: [Entrant; 8],
  names: [u8; 8],
) {
  for count in 2..=8 {
    outcome = pile_up(entrants[..count])
    shuffled = List.filled_by(count, i => i).sorted_by(i => names[i]).map(i => entrants[i])
    expect pile_up(entrants[..count].reversed()) == outcome
    expect pile_up(shuffled) == outcome
  }
}

// Two of the Dots end up in one place and moving alike, when only one has a burst showing.
test "names don't decide which of two twins in one place gets a second burst" {
  entrants = [
    Entrant { like: :dot, place: (0, 0), heading: (1, 0), lean: 0 },
    Entrant { like: :dot, place: (1, 0), heading: (1, 0), lean: 0 },
    Entrant { like: :brick, place: (1, 0), heading: (0, 0), lean: 0 },
    Entrant { like: :flop, place: (0, 1), heading: (0, 0), lean: 0 },
    Entrant { like: :dot, place: (1, 0), heading: (1, 0), lean: 0 },
    Entrant { like: :tilly, place: (1, 0), heading: (0, 1), lean: 0 },
  ]

  expect pile_up(entrants.reversed()) == pile_up(entrants)
}

test "any cone that stands straight tips at least as far as a twin that hits it" (
  recipe: Recipe,
  hitter: Member,
  struck: Member,
) {
  cone = Recipe { ..recipe, base: :mirrored, is_centered: true }.cone()
  if hitter == struck or not cone.rests().any(it => it.tilt == 0.0) { return }
  (hitting, hit) = tips_in_slide(cone, hitter, struck, each(1.0, -1.0))

  // If both fall right over, how far each bounces depends on where in a tick it lands.
  next_rest = cone.rests().first_where(it => it.tilt > 0.0)?.tilt else F64.infinity()
  expect 0.0 < min(hitting, next_rest.to_degrees()) <= hit
}

test "two cones in the very same place are pushed apart, and play goes on" {
  var lot = Lot()
  for member in [Member.pip, :dot] { lot.pose(member) = Pose { spot: Member.pip.parking_spot() } }
  for _ in 0..30 { lot.advance(first_cones, 1.0) }

  (pip, dot) = (lot.pose(:pip), lot.pose(:dot))
  expect pip.is_still() and pip.rocking.tilt == 0.0
  expect dot.is_still() and dot.rocking.tilt == 0.0
  expect (pip.spot - dot.spot).length() >= 108.0
}

test "a cone in the very same place as the car is pushed clear of it" {
  var lot = Lot()
  lot.car.spot = Member.tilly.parking_spot()
  for _ in 0..30 { lot.advance(first_cones, 1.0) }

  spot = lot.pose(:tilly).spot
  expect lot.is_still() and (spot - lot.car.nearest_to(spot)).length() > 117.9
}

// Two twins, the first on the left, a tick after they meet at these speeds.
fn after_meeting(left_speed: F64, right_speed: F64) -> Lot {
  var lot = Lot {
    poses: [
      Pose { spot: Vector { x: 700.0, y: 600.0 }, velocity: Vector { x: left_speed } },
      Pose { spot: Vector { x: 819.0, y: 600.0 }, velocity: Vector { x: right_speed } },
    ],
  }

  lot.advance([first_cones[0], first_cones[0]], tick)
  lot
}

test "when two cones collide, both rock, each away from the other" {
  (left_speed, right_speed) = each((900.0, 0.0), (0.0, -900.0), (900.0, 300.0), (600.0, -200.0))
  lot = after_meeting(left_speed, right_speed)
  expect lot.poses[0].rocking.spin < -1.0 and lot.poses[1].rocking.spin > 1.0
}

test "twins that meet head on rock equally" {
  lot = after_meeting(500.0, -500.0)
  expect lot.poses[0].rocking.spin.is_near(-lot.poses[1].rocking.spin, 1e-6)
}

test "the burst shows on the cone that's hit" {
  expect after_meeting(900.0, 0.0).bonks.map(it => Int(it.member)) == [1]
  expect after_meeting(0.0, -900.0).bonks.map(it => Int(it.member)) == [0]
}
