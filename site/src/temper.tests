import math { tau }
import ./cast { Member, first_design }
import ./design { Design }

test "the first cones have every temper among them" {
  tempers = Member.all.map(member => temper(Cone(first_design(member))))
  expect tempers == [:snappy, :lazy, :sleepy, :leaning, :snappy, :snappy, :snappy, :sturdy]
}

test "a sway takes as long as a damped pendulum's" {
  for depth in [9, 20, 40] {
    cone = Cone(Design { weight_y: depth })
    drop = cone.center.y
    stiffness = 4500.0 * drop / (cone.gyration + (60.0 - drop).powi(2))
    period = tau / (stiffness - 0.55 * 0.55).sqrt()
    expect sway_seconds(cone).is_near(period, 0.03 * period)
  }
}

// It rests 0.75° to either side of upright, and takes two seconds to get there from a lean of 11°.
test "a very lazy cone with a tipping point close to its rest isn't called snappy" {
  cone = Cone(Design { reaches: [64, 60, 62, 60, 64], height: 195, grams: 80, weight_y: 43 })
  expect temper(cone) == :lazy and sway_seconds(cone) > 4.0
}
