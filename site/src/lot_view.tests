import test_tabs { becomes_true, css, open_tab, wait }
import ./helpers/openers { open_still_lot }
import ./helpers/readers { car, hub, numbers, pins, tilt }
import ./helpers/steps { point_in_lot }

with test_tabs

test "a tap makes a cone nod away from the finger, and come back up" {
  set_time_limit(120s)
  tab = open_still_lot()
  for side in [-1.0, 1.0] {
    point_in_lot(tab, hub(tab, "pip") + Vector { x: 15.0 * side, y: -60.0 })
    tab.pointer_down()
    tab.pointer_up()
    wait(200ms)
    expect tilt(tab, "pip") * side < -15.0 and tilt(tab, "dot") == 0.0
    wait(10s)
    expect tilt(tab, "pip") == 0.0
  }
}

// The picture squashes the ground, so there this drag is only 12 mm long.
test "in free play, a drag of 20 mm straight back is still a tap" {
  set_time_limit(120s)
  tab = open_still_lot()
  start = hub(tab, "dot")
  grip = start + Vector { x: 20.0, y: 20.0 }
  point_in_lot(tab, grip)
  tab.pointer_down()
  point_in_lot(tab, grip - Vector { y: 20.0 * 0.6 })
  wait(500ms)
  expect hub(tab, "dot") == start and tilt(tab, "dot") == 0.0
  tab.pointer_up()
  wait(150ms)
  expect tilt(tab, "dot") < -15.0
}

test "a tap on Brick's tip gets it up from either side" {
  set_time_limit(120s)
  tab = open_still_lot()
  tab.click("Brick")
  tab.click(each("112.75° left", "112.75° right"))
  wait(1s)
  expect tilt(tab, "brick").abs() == 112.75
  tip = Vector { y: -130.0 }.turned(tilt(tab, "brick").to_radians())
  point_in_lot(tab, hub(tab, "brick") + tip)
  tab.pointer_down()
  tab.pointer_up()
  wait(5s)
  expect tilt(tab, "brick") == 0.0
}

test "a cone stays down for only as long as it's held" {
  set_time_limit(120s)
  tab = open_still_lot()
  start = hub(tab, "pip")
  point_in_lot(tab, start + Vector { y: -120.0 })
  tab.pointer_down()
  point_in_lot(tab, start + Vector { x: -260.0 })
  wait(2s)
  expect tilt(tab, "pip").is_near(-90.0, 1.0)

  // It has rolled a quarter of a circle whose radius is 60.
  expect hub(tab, "pip").x.is_near(start.x - 94.2, 3.0)
  tab.pointer_up()
  wait(12s)
  expect tilt(tab, "pip") == 0.0
}

test "a cone with a mark on its side can be laid down on it" {
  set_time_limit(120s)
  tab = open_still_lot()
  start = hub(tab, "dozy")
  point_in_lot(tab, start + Vector { y: -120.0 })
  tab.pointer_down()
  point_in_lot(tab, start + Vector { x: 260.0, y: 45.0 })
  wait(1s)
  tab.pointer_up()
  wait(5s)
  expect tilt(tab, "dozy") > 100.0
  expect tab.count(css("[data-cone=dozy] [data-mood=asleep]")) == 1
}

test "a cone is carried by its base, but not out of the lot" {
  set_time_limit(120s)
  tab = open_still_lot()
  tab.resize(1280, 1000)
  point_in_lot(tab, hub(tab, "dot") + Vector { y: 20.0 })
  tab.pointer_down()
  point_in_lot(tab, Vector { x: 400.0, y: 780.0 })
  wait(1s)
  expect (hub(tab, "dot") - Vector { x: 400.0, y: 760.0 }).length() < 1.0
  point_in_lot(tab, Vector { x: 400.0, y: 950.0 })
  wait(1s)
  tab.pointer_up()
  expect hub(tab, "dot").y + 48.0 < 900.0
}

test "two fingers hold two cones, and each lets go by itself" {
  set_time_limit(120s)
  tab = open_still_lot()
  (pip, stretch) = (hub(tab, "pip"), hub(tab, "stretch"))
  tab.finger_down(css(".lot"), pip.x, pip.y - 120.0, finger: 1)
  tab.finger_down(css(".lot"), stretch.x, stretch.y - 120.0, finger: 2)
  tab.finger_move(css(".lot"), pip.x - 260.0, pip.y, finger: 1)
  tab.finger_move(css(".lot"), stretch.x - 260.0, stretch.y, finger: 2)
  wait(1s)
  expect tilt(tab, "pip") < -85.0 and tilt(tab, "stretch") < -85.0
  tab.finger_up(finger: 1)
  wait(12s)
  expect tilt(tab, "pip") == 0.0 and tilt(tab, "stretch") < -85.0
}

test "a shove knocks Pip flat, and Pip gets up again" {
  set_time_limit(120s)
  tab = open_still_lot()
  start = hub(tab, "pip")
  tab.click("Shove the car")
  expect becomes_true(1s, () => tilt(tab, "pip").abs() > 70.0)
  wait(15s)
  expect tilt(tab, "pip") == 0.0 and (hub(tab, "pip") - start).length() > 100.0
}

test "the car follows a drag, and doesn't jump when it's picked up by its nose" {
  set_time_limit(120s)
  tab = open_still_lot()
  start = car(tab)
  point_in_lot(tab, start + Vector { x: 70.0, y: -30.0 })
  tab.pointer_down()
  wait(500ms)
  expect car(tab) == start
  point_in_lot(tab, start + Vector { x: 120.0, y: 120.0 })
  wait(1s)
  expect (car(tab) - start - Vector { x: 50.0, y: 150.0 }).length() < 6.0
}

test "a press on the asphalt calls the car" {
  set_time_limit(120s)
  tab = open_still_lot()
  point_in_lot(tab, Vector { x: 300.0, y: 760.0 })
  tab.pointer_down()
  wait(1s)
  expect (car(tab) - Vector { x: 300.0, y: 760.0 }).length() < 6.0
}

test "an arrow key drives the car until it's let go" {
  set_time_limit(120s)
  tab = open_still_lot()
  start = car(tab)
  tab.key_down("up")
  wait(200ms)
  tab.key_up("up")
  wait(2s)
  expect car(tab).x == start.x and 30.0 < start.y - car(tab).y < 200.0
}

test "leaving the tab lets go of a held cone and a held key" {
  set_time_limit(120s)
  tab = open_still_lot()
  start = hub(tab, "stretch")
  point_in_lot(tab, start + Vector { y: -120.0 })
  tab.pointer_down()
  point_in_lot(tab, start + Vector { x: 260.0 })
  wait(1s)
  expect tilt(tab, "stretch") > 80.0
  tab.key_down("down")
  tab.hide()
  tab.show()
  wait(12s)
  expect tilt(tab, "stretch") == 0.0 and car(tab).y < 800.0
}

test "a held cone can be hit by the car and reshaped, and still ends on a mark" {
  set_time_limit(120s)
  tab = open_still_lot()
  start = hub(tab, "pip")
  point_in_lot(tab, start + Vector { y: -120.0 })
  tab.pointer_down()
  point_in_lot(tab, start + Vector { x: 100.0, y: -100.0 })
  tab.press_in("Shove the car", "enter")
  wait(300ms)
  tab.press_in("Surprise", "enter")
  tab.pointer_up()
  wait(20s)
  expect pins(tab, "stable").has(tilt(tab, "pip"))
}

test "a hit shows a burst for a moment" {
  set_time_limit(120s)
  tab = open_tab("/")
  expect tab.count(css(".burst")) == 0
  tab.click("Shove the car")
  expect becomes_true(1s, () => tab.count(css(".burst")) > 0)
  wait(5s)
  expect tab.count(css(".burst")) == 0
}

test "X-ray shows the weight inside each cone" {
  tab = open_tab("/")
  expect tab.count(css(".hidden-weight")) == 0
  tab.click("X-ray")
  expect tab.count(css(".hidden-weight")) == 8
  expect numbers(tab, "[data-cone=tilly] .hidden-weight", "cx") == [11.0]
  expect numbers(tab, "[data-cone=flop] .hidden-weight", "cy") == [-55.0]
}
