import ./plain

test "equal spokes make a half circle, under a tip at the chosen height" {
  outline = Outline(Design { height: 170 })
  for degrees in -90..=90 {
    expect outline.reach(Vector.down(F64(degrees).to_radians())) == 60.0
  }

  expect outline.reach(Vector { y: -1.0 }).is_near(170.0, 0.001)
}

test "the curves that are drawn for a half circle keep within 0.0004 mm of it" {
  for reach in 40..=84 {
    for curve in Outline(Design { reaches: [reach; 5] }).base {
      for i in 0..=50 {
        expect curve.at(F64(i) / 50.0).length().is_near(F64(reach), 0.0004)
      }
    }
  }
}

test "the curves join up, and pass through the end of every spoke" (design: Design) {
  curves = Outline(design).curves()
  for i, curve in curves { expect curve.end == curves[(i + 1) % curves.size].start }
  for spoke in 0..spoke_count { expect curves[spoke].start == design.spoke_end(spoke) }
}

test "the reach is that of the furthest point on the outline" (design: Design, angle: u8) {
  outline = Outline(design)
  down = Vector.down(F64(angle))
  var furthest = 0.0
  for piece in plain.pieces(design) {
    for i in 0..=400 {
      furthest = max(furthest, plain.point_on(piece, F64(i) / 400.0).dot(down))
    }
  }

  expect furthest - 0.000001 <= outline.reach(down) <= furthest + 0.001
}
