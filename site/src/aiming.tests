test "an arrow's knob is in the picture, and a touch that doesn't move it changes nothing" (
  aim: Aim,
  power: Power,
) {
  car = Vector { x: each(130.0, 750.0, 1370.0), y: each(90.0, 540.0, 990.0) }
  arrow = Arrow(Shot { ..Shot.first(), aim, power }, car)
  expect 30.0 < arrow.knob().x < 1470.0 and 30.0 < arrow.knob().y < 870.0
  expect arrow.dragged(Vector {}) == (aim, power)
}

test "the knob takes a press within 34 mm, or on bare ground within 98" {
  arrow = Arrow(Shot.first(), Vector { x: 170.0, y: 600.0 })
  (is_on_thing, reach) = each((true, 34.0), (false, 98.0))
  expect arrow.takes_press(arrow.knob() + Vector { x: reach }, is_on_thing)
  expect not arrow.takes_press(arrow.knob() + Vector { x: reach + 0.1 }, is_on_thing)
}

test "a knob that's dragged to where another arrow's is gives that aim and power" (
  aim: Aim,
  power: Power,
) {
  middle = Vector { x: 750.0, y: 540.0 }
  (first, other) = (Arrow(Shot.first(), middle), Arrow(Shot { ..Shot.first(), aim, power }, middle))
  expect first.dragged(other.knob() - first.knob()) == (aim, power)
}
