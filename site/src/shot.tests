import ./cast { first_design }
import ./design { Design }
import ./recipes { Recipe }

// In degrees, where a cone starts if this rest was picked for it.
fn start(design: Design, picked: F64?) -> F64 {
  stand = Stand { place: Place { x: 500, y: 500 }, rest: picked.map(it => whole(it * 8.0)) }
  stand.starting_tilt(Cone(design)).to_degrees().round_to(3)
}

test "the first shot has everything parked, on its lowest rest, and aims right at full power" {
  shot = Shot.first()
  expect shot.place(:car) == Place { x: 170, y: 600 } and shot.aim == 0 and shot.power == 10
  expect Member.all.all(it => shot.place(:cone(it)).spot() == it.parking_spot())
  expect Member.all.map(it => start(first_design(it), none))
    == [0.0, 0.0, 107.0, 18.25, 0.0, 0.0, 0.0, 0.0]
}

test "a cone whose picked rest has gone starts on the nearest" {
  dozy = first_design(:dozy)
  expect start(dozy, -107.25) == -107.25
  expect start(Design { ..dozy, weight_y: 30 }, -107.25) == 0.0
  expect start(first_design(:flop), -107.25) == -107.0
}

test "a tie goes to the rest that's nearer upright, and then to the right" {
  dozy = first_design(:dozy)
  expect start(dozy, each(53.625, -53.625)) == 0.0
  expect start(dozy, -53.75) == -107.25
  expect start(first_design(:flop), each(0.0, 180.0, -180.0)) == 107.0
}

test "the nearest rest is the first that's met by turning both ways at once" (
  recipe: Recipe,
  picked: Eighths,
) {
  cone = recipe.cone()
  rests = cone.rests().map(it => it.tilt.to_degrees().round_to(3))
  for turn in 0..=half_turn {
    met = rests.filter(rest => {
      [-turn, turn].any(it => (F64(picked + it) / 8.0 - rest).floor_mod(360.0) == 0.0)
    })

    if met.is_empty() { continue }
    (left, right) = (met[0], met[met.size - 1])
    expected = if left.abs() < right.abs() { left } else { right }
    expect start(cone.design, F64(picked) / 8.0) == expected
    return
  }

  panic("no rest was met")
}

test "copying a shot's places leaves the aim, the power and the picks" (shot: Shot, other: Shot) {
  var after = shot
  after.copy_places_from(other)
  expect things.all(it => after.place(it) == other.place(it))
  expect (after.aim, after.power) == (shot.aim, shot.power)
  expect after.stands.map(it => it.rest) == shot.stands.map(it => it.rest)
}

test aim_of {
  0    => 0
  180  => 180
  181  => -179
  -180 => 180
  -365 => -5
}

test "a shot reads back as it was saved" (shot: Shot) {
  expect json.try_decode<Shot>(json.encode(shot)) == shot
}
