test "a mirrored surprise is the same on both sides" (seed: u32) {
  plan = surprise(Int(seed), true)
  expect plan.reaches[..] == plan.reaches.reversed() and plan.weight_x == 0
}

test "moving a part to where it is changes nothing" (plan: Design, is_mirrored: Bool) {
  cone = Cone(plan)
  for part in parts {
    expect moved(cone, part, position(cone, part), is_mirrored) == plan
  }
}

test "a design only changes if the part that's pushed moves" (plan: Design, is_mirrored: Bool) {
  cone = Cone(plan)
  for part in parts {
    start = position(cone, part)
    for way in 0..8 {
      after = moved(cone, part, start + Vector.down(F64(way) * design.spoke_gap), is_mirrored)
      expect after == plan or (position(Cone(after), part) - start).length() >= 0.1
    }
  }
}

test "a knob goes to the place on its track that it's moved to" (
  plan: Design,
  spoke: Spoke,
  reach: Reach,
  is_mirrored: Bool,
) {
  after = moved(Cone(plan), :spoke(spoke), spoke_direction(spoke) * F64(reach), is_mirrored)
  expect after.reaches[spoke] == reach
}
