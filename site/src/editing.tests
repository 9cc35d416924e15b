test "a mirrored surprise is the same on both sides" (seed: u32) {
  plan = surprise(Int(seed), true)
  expect plan.reaches[..] == plan.reaches.reversed() and plan.weight_x == 0
}

test "moving a knob to where it is changes nothing" (plan: Design) {
  cone = Cone(plan)
  for part in parts[1..] {
    expect moved(plan, part, position(cone, part), false) == plan
  }
}
