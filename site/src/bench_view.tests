import test_tabs { BrowserTab, becomes_true, css, open_tab }
import ./design { Design }
import ./helpers/openers { open_still_lot, open_with_pip }
import ./helpers/readers { hub, numbers, pins, tilt }
import ./helpers/steps { point_in_lot }

with test_tabs

test "the bench marks the rim of whichever cone is chosen" {
  tab = open_tab("/")
  expect tab.texts(css(".workshop h2")) == ["Pip snaps upright"]
  expect numbers(tab, ".pin[data-kind=stable]", "transform") == [0.0, 60.0, 0.0]
  expect numbers(tab, ".pin[data-kind=unstable]", "transform") == [0.0, -150.0, 180.0]

  // Flop's brim is 43 mm wider than its cap, and 143 below it, so its sides slope by 17°.
  tab.click("Flop")
  expect tab.texts(css(".workshop h2")) == ["Flop prefers lying down"]
  expect pins(tab, "stable") == [-107.0, 107.0] and pins(tab, "unstable") == [-180.0, 0.0]
}

// Pip's shell weighs 31.4 g and balances 24.4 mm above the hub. Its weight is 200 g, 40 below.
test "the bench shows the weight and the center of weight where they are" {
  tab = open_tab("/")
  expect numbers(tab, ".weight", "cy") == [40.0]
  expect numbers(tab, ".center", "transform")[1].is_near((8000.0 - 31.4 * 24.4) / 231.4, 0.05)
}

test "touching a cone in the lot puts it on the bench" {
  set_time_limit(120s)
  tab = open_still_lot()
  point_in_lot(tab, hub(tab, "tilly"))
  tab.pointer_down()
  expect tab.texts(css(".workshop h2")) == ["Tilly likes to lean"]
  expect tab.attribute("Tilly", "aria-pressed") == "true"
}

// Many points along the outline that the bench has drawn, found from its path alone.
fn drawn_outline(tab: BrowserTab) -> List<Vector> {
  controls = numbers(tab, ".cutaway", "d").chunks(2).map(it => Vector { x: it[0], y: it[1] })
  var points = List<Vector>()
  for start in 0..controls.size - 1 by 3 {
    for i in 0..200 {
      t = F64(i) / 200.0
      var row = controls[start..start + 4].map(it => it)
      for size in reverse 1..4 {
        for j in 0..size { row[j] += (row[j + 1] - row[j]) * t }
      }

      points.push(row[0])
    }
  }

  points
}

// The whole degrees at which the drawn center of weight is lower than at both neighbors, or with a
// `sign` of -1, higher.
fn drawn_turns(tab: BrowserTab, sign: F64) -> List<F64> {
  (outline, center) = (drawn_outline(tab), numbers(tab, ".center", "transform"))
  heights = List.filled_by(362, i => {
    angle = F64(i - 181).to_radians()
    var lowest = 0.0
    for point in outline {
      lowest =
        max(lowest, (point.x - center[0]) * angle.sin() + (point.y - center[1]) * angle.cos())
    }

    lowest * sign
  })

  var turns = List<F64>()
  for i in 1..=360 {
    if heights[i - 1] > heights[i] and heights[i] < heights[i + 1] { turns.push(F64(i - 181)) }
  }

  turns
}

test "the pins are at every valley and hilltop of the shape that's drawn, and nowhere else" {
  design = each(
    Design { reaches: [70, 50, 80, 66, 44], height: 120, grams: 90, weight_x: -14, weight_y: 8 },
    Design { reaches: [45, 84, 40, 80, 60], height: 200, grams: 300, weight_x: 30, weight_y: 30 },
    Design { reaches: [84, 56, 44, 56, 84], height: 100, grams: 20, weight_x: 9, weight_y: -30 },
  )
  tab = open_with_pip(design)
  for (kind, sign) in [("stable", 1.0), ("unstable", -1.0)] {
    (marked, expected) = (pins(tab, kind), drawn_turns(tab, sign))
    expect marked.size == expected.size and marked.size > 1
    for i, angle in marked { expect angle.is_near(expected[i], 1.0) }
  }

  // The lot shows the same resting marks.
  count = pins(tab, "stable").size
  expect tab.count(css("[data-cone=pip] .rest-dot")) == count
  for i in 1..=count {
    dot = "[data-cone=pip] :nth-child({i} of .rest-dot)"
    pin = numbers(tab, ":nth-child({i} of .pin[data-kind=stable])", "transform")
    expect numbers(tab, dot, "cx")[0].is_near(pin[0], 0.01)
    expect numbers(tab, dot, "cy")[0].is_near(pin[1], 0.01)
  }
}

// No claim reaches a view, so this reads back every place where a cone's marks are shown.
test "the bench, the graph, the list and the lot all show the marks that the cone carries" {
  design = each(
    Design { weight_x: 11, weight_y: 37 },
    Design { reaches: [64, 62, 81, 63, 70], height: 131, grams: 40, weight_x: -34, weight_y: 61 },
    Design { reaches: [45, 84, 40, 80, 60], height: 200, grams: 300, weight_x: 30, weight_y: 30 },
    Design { reaches: [60, 69, 71, 69, 60], height: 194, grams: 100, weight_y: 11 },
  )
  (cone, tab) = (Cone(design), open_with_pip(design))
  expect tab.count(css(".pin")) == cone.marks.size
  expect tab.count(css("[data-hill]")) == cone.marks.size
  for i, mark in cone.marks {
    sign = if mark.kind == :stable { ".rest-sign" } else { ".tipping-sign" }
    (pin, hill) = (":nth-child({i + 1} of .pin)", ":nth-child({i + 1} of [data-hill])")
    expect tab.count(css("{pin} {sign}")) == 1 and tab.count(css("{hill} {sign}")) == 1
    [x, y, turn] = numbers(tab, pin, "transform") else panic("a pin is moved and turned")
    expect x.is_near(mark.position.x, 0.006) and y.is_near(mark.position.y, 0.006)
    expect turn.is_near(-mark.tilt.to_degrees(), 0.006)
    expect numbers(tab, hill, "transform")[0].is_near(192.0 + mark.tilt.to_degrees(), 0.006)
  }

  rests = cone.marks.filter(it => it.kind == :stable)
  expect tab.count(css("[data-cone=pip] .rest-dot")) == rests.size
  expect tab.count(css(".rests li")) == rests.size
  for i, rest in rests {
    dot = "[data-cone=pip] :nth-child({i + 1} of .rest-dot)"
    expect numbers(tab, dot, "cx")[0].is_near(rest.position.x, 0.006)
    expect numbers(tab, dot, "cy")[0].is_near(rest.position.y, 0.006)
    picture = numbers(tab, ".rests li:nth-child({i + 1}) svg > g", "transform")
    expect picture[2].is_near(rest.tilt.to_degrees(), 0.006)
  }
}

test "a round cone that's top-heavy by a hair has no upright rest, and lies down" {
  set_time_limit(120s)
  tab = open_with_pip(Design { reaches: [66; 5], height: 132, grams: 150, weight_y: 3 })
  expect tab.texts(css(".rests h3")) == ["2 resting marks, 2 tipping points"]
  expect pins(tab, "unstable") == [-180.0, 0.0]
  tab.set_frame_rate(20)
  expect becomes_true(60s, () => pins(tab, "stable").has(tilt(tab, "pip")))
}
