// Heights that are `level` everywhere but at the listed steps.
fn dented(level: Int, dents: [(Int, Int)]) -> Landscape {
  var heights = List.filled(steps_in_turn, level)
  for (step, dent) in dents { heights[step] = dent }

  Landscape(heights)
}

fn stable(first: Int, last: Int) -> Balance { Balance { kind: :stable, first, last } }
fn unstable(first: Int, last: Int) -> Balance { Balance { kind: :unstable, first, last } }

test "a weighted ball rests upright and tips at upside down" {
  ball = Landscape(List.filled_by(steps_in_turn, step => min(step, steps_in_turn - step)))
  expect ball.marks() == [stable(0, 0), unstable(720, 720)]
}

test "a wheel has no marks" { expect dented(5, []).points.is_empty() }

test "a valley between two equal steps is marked, even across upright" {
  expect dented(5, [(1439, 1), (0, 1)]).marks() == [stable(-1, 0)]
}

test "a level valley floor gets a resting mark only if it's at most half a degree wide" {
  expect dented(5, [(10, 1), (11, 1), (12, 1)]).marks() == [stable(10, 12)]
  landscape = dented(5, [(10, 1), (11, 1), (12, 1), (13, 1)])
  expect landscape.points == [unstable(-1426, 9), stable(10, 13)]
  expect landscape.marks().is_empty()
}

test "a ledge on the way down isn't a resting place" {
  expect dented(5, [(10, 3), (11, 3), (12, 1)]).marks() == [stable(12, 12)]
}
