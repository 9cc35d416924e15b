import ./cast { first_design }
import ./design { Design }
import ./helpers/samples { cones_with, first_cones, played }
import ./recipes { Crowd, Recipe }
import ./shot { Place }

const five_back = Shot { ..Shot.first(), aim: 5 }

fn Run.verdicts(self) -> List<Verdict> { Member.all.map(it => @verdict(it)) }

fn Run.degrees(self) -> List<F64> {
  @lot.poses.map(it => it.rocking.tilt.to_degrees().round_to(3))
}

fn with_dozy_weight(weight_y: Int) -> List<Cone> {
  cones_with(:dozy, Design { ..first_design(:dozy), weight_y })
}

test "the car sets off facing its aim, at its share of Shove's speed" {
  car = Run(Shot { ..Shot.first(), aim: 90, power: 4 }, first_cones).lot.car
  expect (car.velocity - Vector { y: -660.0 }).length() < 1e-9
  expect car.heading.to_degrees() == -90.0
}

test "5° back knocks Dozy down, and Stretch gets back up" {
  run = played(five_back, first_cones)
  expect run.degrees() == [0.0, 107.25, 107.0, 18.25, 0.0, 0.0, 0.0, 0.0]
  expect run.verdicts() == [
    :stayed_up, :knocked_down, :still_down, :stayed_up, :stayed_up, :got_back_up, :stayed_up,
    :stayed_up,
  ]
}

test "a lower weight gets Dozy back up, and so does less power" {
  expect played(five_back, with_dozy_weight(30)).verdict(:dozy) == :got_back_up
  softer = played(Shot { ..five_back, power: 7 }, first_cones)
  expect softer.verdict(:dozy) == :got_back_up and softer.verdict(:stretch) == :stayed_up
}

test "a cone that starts down and ends up got back up" {
  var shot = Shot { ..Shot.first(), car: Place { x: 800, y: 190 }, aim: 180, power: 6 }
  shot.stands[Int(Member.brick)].rest = 902
  run = played(shot, first_cones)
  expect run.start.pose(:brick).rocking.tilt.to_degrees().round_to(3) == 112.75
  expect run.verdict(:brick) == :got_back_up and run.lot.pose(:brick).rocking.tilt == 0.0
}

test "a cone that's never reached is still down, unless it has lost that rest" {
  var shot = Shot { ..Shot.first(), power: 1 }
  shot.stands[Int(Member.dozy)].rest = -858
  expect played(shot, first_cones).verdict(:dozy) == :still_down
  expect played(shot, with_dozy_weight(30)).verdict(:dozy) == :stayed_up
}

// The verdicts as README.md words them, for a cone whose tilt in degrees is known at every moment.
// It checks `Run.verdict`, so it shares no code with that.
fn plain_verdict(tilts: [F64]) -> Verdict {
  downs = tilts.map(it => it.abs() > 65.0)
  if not downs.has(true) { return :stayed_up }
  if downs.last() == false { return :got_back_up }
  if downs[0] { :still_down } else { :knocked_down }
}

test "any run ends on resting marks, and its verdicts are true of every moment" (
  crowd: Crowd,
  recipe: Recipe,
) {
  set_time_limit(120s)
  var cones = crowd.designs.map(it => Cone(it))

  // A cone on the brink of a new mark is the slowest to stop.
  cones[0] = recipe.cone()
  var run = Run(crowd.shot(), cones)
  var lot = copy run.lot
  var moments: List<List<F64>> = [lot.poses.map(it => it.rocking.tilt.to_degrees())]
  while not lot.is_still() {
    expect moments.size < 240 * 300
    lot.advance(cones, tick)
    moments.push(lot.poses.map(it => it.rocking.tilt.to_degrees()))
  }

  run.skip_to_end()
  expect run.lot == lot
  for i, member in Member.all {
    expect run.verdict(member) == plain_verdict(moments.map(it => it[i]))
    expect cones[i].rests().any(it => it.tilt == lot.poses[i].rocking.tilt)
  }
}

test "a run ends the same way wherever it's skipped, and steps after the end do nothing" {
  cones = with_dozy_weight(15)
  var run = Run(five_back, cones)
  for _ in 0..each(1, 100, 1000, 20_000) { run.step() }
  run.skip_to_end()
  expect run == played(five_back, cones)
}

const light_cones = Member.all.map(it => Cone(Design { ..first_design(it), grams: 20 }))

// The first cones lie on their right sides, and the rest stand as straight as they can.
fn with_cones_down(count: Int) -> Shot {
  var shot = five_back
  for i in 0..8 {
    shot.stands[i].rest = if i < count { 880 } else { 0 }
  }

  shot
}

test "a dare that the set-up already meets isn't won by the run" {
  run = played(Shot { ..with_cones_down(8), power: each(1, 10) }, light_cones)
  expect run.verdicts().all(it => it == :still_down) and run.dares.is_empty()
}

test "a run wins the dares that the car brings about" {
  var shot = with_cones_down(8)
  shot.stands[Int(Member.dozy)].rest = 0
  cones = light_cones[..1] + first_cones[1..2] + light_cones[2..]
  expect played(shot, cones).dares == [:nap_time]
  for member in [Member.pip, :brick] { shot.stands[Int(member)].rest = 0 }
  expect played(Shot { ..shot, power: 1 }, cones).dares.is_empty()
  expect played(shot, cones).dares == [:strike]
}
