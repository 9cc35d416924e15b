import ./helpers/samples { first_cones }
import ./layout { lay_out }
import ./shot { Shot }
import ./vector { Vector }

const first_lot = lay_out(Shot.first(), first_cones)

fn honked_at(lot: Lot) -> Horn {
  var horn = Horn()
  horn.honk(lot)
  horn
}

// How high Pip is drawn at each hundredth of a second, until the horn is quiet.
fn pips_heights(lot: Lot, honks_at: [Int] = [0]) -> List<F64> {
  var horn = Horn(), heights = List<F64>()
  while heights.is_empty() or not horn.is_quiet() {
    for _ in 0..honks_at.count(it => it == heights.size) { horn.honk(lot) }
    horn.advance(0.01)
    heights.push(horn.lift_cones(lot).pose(:pip).hop)
  }

  heights
}

test "a honk frightens just the cones within 400 mm, and moves them only upward" (
  offsets: [(i8, i8); 8],
) {
  var lot = first_lot
  for i, (across, down) in offsets {
    lot.poses[i].spot = lot.car.spot + Vector { x: F64(across), y: F64(down) } * 4.0
  }

  var horn = honked_at(lot)
  horn.advance(0.1)
  var drawn = horn.lift_cones(lot)
  for i, (across, down) in offsets {
    is_near = Int(across).pow(2) + Int(down).pow(2) <= 100 * 100
    expect horn.has_startled(Member.all[i]) == is_near and (drawn.poses[i].hop > 0.0) == is_near
    drawn.poses[i].hop = 0.0
  }

  expect drawn == lot
}

test "a cone at exactly 400 mm is frightened, on any side, and one just past it isn't" {
  (x, y) = each((400.0, 0.0), (0.0, -400.0), (-240.0, 320.0))
  var lot = first_lot
  lot.pose(:pip).spot = lot.car.spot + Vector { x, y }
  expect honked_at(lot).has_startled(:pip)
  lot.pose(:pip).spot += Vector { x, y } * 1e-6
  expect not honked_at(lot).has_startled(:pip)
}

test "a hop is 30 mm high, and follows the arc of a hard hit's" {
  heights = pips_heights(first_lot)
  expect heights.max()?.round() == 30.0 and heights.last() == 0.0

  var tossed = first_lot.pose(:pip)
  tossed.toss(520.0)
  for height in heights {
    for _ in 0..100 { tossed.advance(first_cones[0], 0.0001) }
    expect height.is_near(tossed.hop, 0.2)
  }
}

test "more honks don't lift a hopping cone, but one that has landed hops again" {
  once = pips_heights(first_lot)
  expect pips_heights(first_lot, honks_at: [0, 0, 3, 6, 9, 22])[..once.size] == once
  expect pips_heights(first_lot, honks_at: [0, 30])[30..] == once
}

test "a cone that's held, or that a hit has tossed, is startled but doesn't hop" {
  var lot = first_lot
  match each("held", "taking off", "falling") {
    "held" => lot.press(1, lot.hand_at(first_cones, lot.pose(:pip).hub(first_cones[0])))
    "taking off" => lot.pose(:pip).toss(200.0)
    else => lot.pose(:pip).hop = 2.0
  }

  expect honked_at(lot).has_startled(:pip)
  expect pips_heights(lot).all(it => it == lot.pose(:pip).hop)
}

test "of the things that are held in a set-up, only the cone itself is kept down" {
  (held, hops) = each<(List<Thing>, Bool)>(([:cone(:pip)], false), ([:car, :cone(:dot)], true))
  var horn = Horn()
  horn.honk(first_lot, held_in_set_up: held)
  horn.advance(0.1)
  expect horn.has_startled(:pip) and (horn.lift_cones(first_lot).pose(:pip).hop > 0.0) == hops
}

test "a hand on something else doesn't keep a cone down" {
  var lot = first_lot
  lot.press(1, lot.hand_at(first_cones, lot.pose(:dot).hub(first_cones[4])))
  lot.press(2, lot.hand_at(first_cones, Vector { x: 170.0, y: 560.0 }))
  expect lot.hands.size == 2 and pips_heights(lot) == pips_heights(first_lot)
}

test "nothing is left of a honk once the horn is quiet" {
  var horn = honked_at(first_lot)
  while not horn.is_quiet() { horn.advance(0.016) }
  expect horn == Horn()
}
