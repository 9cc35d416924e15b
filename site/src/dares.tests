import ./cast { first_design }
import ./design { Design }
import ./rocking { Rocking }

test "no cone meets a dare as it's first made" {
  for member in Member.all {
    expect met_by_cone(member, Cone(first_design(member))).is_empty()
  }
}

test "each dare of design can be met" {
  expect met_by_cone(:flop, Cone(Design {})) == [:wake_up]
  tower = Design { height: 200, grams: 300, weight_x: 18, weight_y: 33 }
  expect met_by_cone(:pip, Cone(tower)) == [:tower]
  lazy = Design { reaches: [52, 57, 65, 57, 52], height: 184, grams: 230, weight_y: 43 }
  expect met_by_cone(:pip, Cone(lazy)) == [:slow_but_sure]
  fidget = Design { reaches: [56, 64, 68, 64, 56], height: 141, grams: 190, weight_y: 15 }
  expect met_by_cone(:pip, Cone(fidget)) == [:fidget]
}

test "a cone that leans far but can also lie down isn't a tower" {
  expect met_by_cone(:pip, Cone(Design { grams: 260, weight_x: 20, weight_y: 25 })).is_empty()
}

fn with_cones_down(count: Int, is_at_rest: Bool) -> Lot {
  var lot = Lot()
  for i in 0..count { lot.poses[i].rocking = Rocking { tilt: -1.9, is_at_rest } }

  lot
}

test "a strike takes six cones, and a nap takes all eight lying still" {
  expect met_in_lot(with_cones_down(5, true)).is_empty()
  expect met_in_lot(with_cones_down(6, false)) == [:strike]
  expect met_in_lot(with_cones_down(7, true)) == [:strike]
  expect met_in_lot(with_cones_down(8, false)) == [:strike]
  expect met_in_lot(with_cones_down(8, true)) == [:strike, :nap_time]
}
