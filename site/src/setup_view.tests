import test_tabs { BrowserTab, css, wait }
import ./design { Design }
import ./helpers/openers { open_set_up }
import ./helpers/readers {
  aim_and_power, car, drawn_at, hub, numbers, place, scene, tilt, verdicts,
}
import ./helpers/steps { drag_on_bench, point_in_lot, save_design, skip_a_run }
import ./vector { Vector }

with test_tabs

fn carry(tab: BrowserTab, from: Vector, across: F64, forward: F64) {
  point_in_lot(tab, from)
  tab.pointer_down()
  point_in_lot(tab, from + Vector { x: across, y: forward * ground.squash })
  tab.pointer_up()
}

test "Brick gets back up in a shot that neither a reload nor free play changes" {
  set_time_limit(120s)
  tab = open_set_up()
  tab.click("Brick")
  tab.click("112.75° right")
  carry(tab, car(tab) - Vector { y: 30.0 }, 630.0, -410.0)
  tab.type("Aim", "180")
  tab.type("Power", "6")
  expect place(tab, "the car") == [800.0, 190.0] and tilt(tab, "brick") == 112.75
  start = scene(tab)
  skip_a_run(tab)
  end = scene(tab)
  expect verdicts(tab)[7] == "Got back up" and tilt(tab, "brick") == 0.0

  tab.reload()
  tab.click("Set up a shot")
  expect scene(tab) == start and verdicts(tab).is_empty()
  tab.click("Free play")
  tab.click("Shove the car")
  wait(1s)
  tab.click("Tidy up")
  tab.click("Brick")
  tab.click("112.75° left")
  tab.click("Set up a shot")
  expect scene(tab) == start
  skip_a_run(tab)
  expect scene(tab) == end
}

test "a cone that loses its picked rest starts on another, until Undo brings it back" {
  set_time_limit(120s)
  tab = open_set_up()
  tab.click("Dozy")
  expect tab.texts(css(".rests [aria-pressed=true]")) == ["Upright"]
  tab.click("107.25° left")
  tab.type("Power", "1")
  skip_a_run(tab)
  expect verdicts(tab)[1] == "Still down"

  drag_on_bench(tab, (0.0, 9.0), (0.0, 30.0))
  expect tilt(tab, "dozy") == 0.0 and tab.texts(css(".rests [aria-pressed=true]")) == ["Upright"]
  skip_a_run(tab)
  expect verdicts(tab)[1] == "Stayed up"
  tab.click("Undo")
  expect tilt(tab, "dozy") == -107.25
}

test "cones that have come to overlap start apart, and later where they were put" {
  tab = open_set_up()
  tab.press_in("Move Dot", "down")
  for _ in 0..4 { tab.press("shift+left") }
  for _ in 0..6 { tab.press("left") }
  expect place(tab, "Dot") == [610.0, 685.0] and tab.attribute("Dot", "aria-pressed") == "true"
  tab.type("Power", "1")

  save_design(tab, :pip, Design { reaches: [84; 5] })
  expect hub(tab, "dot").x - hub(tab, "pip").x >= 84.0 + 48.0
  (pip, dot) = (hub(tab, "pip"), hub(tab, "dot"))

  // A key that can't move Dot mustn't make its new place the one that it was put in.
  tab.press_in("Move Dot", "left")
  skip_a_run(tab)
  expect verdicts(tab)[0] == "Stayed up" and verdicts(tab)[4] == "Stayed up"
  expect hub(tab, "pip") == pip and hub(tab, "dot") == dot
  save_design(tab, :pip, Design {})
  expect place(tab, "Pip") == [500.0, 685.0] and place(tab, "Dot") == [610.0, 685.0]
}

test "a car that a cone has made room for goes just where it's moved, and the cone stays" {
  set_time_limit(120s)
  tab = open_set_up()
  carry(tab, hub(tab, "pip"), -330.0, 35.0)
  expect place(tab, "Pip") == [170.0, 720.0]
  tab.type("Aim", "90")
  expect place(tab, "the car") == [170.0, 600.0] and place(tab, "Pip") == [170.0, 770.0]
  tab.press_in("Move the car", "left")
  expect place(tab, "the car") == [165.0, 600.0] and place(tab, "Pip") == [170.0, 770.0]
  carry(tab, car(tab) + Vector { x: 45.0, y: -60.0 }, 5.0, -20.0)
  expect place(tab, "the car") == [170.0, 580.0] and place(tab, "Pip") == [170.0, 770.0]
  tab.type("Aim", "0")
  tab.reload()
  tab.click("Set up a shot")
  expect place(tab, "the car") == [170.0, 580.0] and place(tab, "Pip") == [170.0, 770.0]
}

test "a cone that another has made room for goes just where it's moved, and the other stays" {
  set_time_limit(120s)
  tab = open_set_up()
  carry(tab, hub(tab, "dot"), -230.0, 5.0)
  tab.click("Pip")
  drag_on_bench(tab, (60.0, 0.0), (84.0, 0.0))
  expect place(tab, "Dot") == [635.0, 685.0]
  tab.click("Undo")
  expect place(tab, "Dot") == [610.0, 685.0]
  tab.click("Redo")
  expect place(tab, "Dot") == [635.0, 685.0]
  for (key, y) in [("up", 680.0), ("down", 685.0), ("down", 690.0)] {
    tab.press_in("Move Pip", key)
    expect place(tab, "Pip") == [500.0, y] and place(tab, "Dot") == [635.0, 685.0]
  }
}

test "the ground that another finger has carried a cone off is free" {
  set_time_limit(120s)
  tab = open_set_up()
  (dot, bumble) = (hub(tab, "dot"), hub(tab, "bumble"))
  tab.finger_down(css(".lot"), dot.x, dot.y, finger: 1)
  tab.finger_down(css(".lot"), bumble.x, bumble.y, finger: 2)
  tab.finger_move(css(".lot"), 1000.0, dot.y + 220.0 * 0.6, finger: 1)
  tab.finger_move(css(".lot"), 840.0, bumble.y + 10.0 * 0.6, finger: 2)
  tab.finger_up(finger: 2)
  expect place(tab, "Bumble") == [840.0, 695.0]
  if each(true, false) {
    tab.finger_up(finger: 1)
    expect place(tab, "Dot") == [1000.0, 900.0]
  } else {
    tab.cancel_touch()
    expect place(tab, "Dot") == [840.0, 575.0]
  }

  expect place(tab, "Bumble") == [840.0, 695.0]
}

test "the keys can't move a thing into another, or past an edge" {
  tab = open_set_up()
  for _ in 0..3 { tab.press_in("Move the car", "shift+left") }
  expect place(tab, "the car") == [130.0, 600.0]
  tab.press_in("Move Dot", "down")
  for _ in 0..8 { tab.press("shift+left") }
  expect place(tab, "Dot") == [610.0, 685.0] and place(tab, "Pip") == [500.0, 685.0]
}

test "a cone is carried by any part, and can't be left on another" {
  set_time_limit(120s)
  tab = open_set_up()
  carry(tab, hub(tab, "dot") - Vector { y: 60.0 }, -290.0, 5.0)
  expect place(tab, "Dot") == [610.0, 685.0] and place(tab, "Pip") == [500.0, 685.0]
  expect tilt(tab, "dot") == 0.0

  before = scene(tab)
  carry(tab, hub(tab, "tilly"), 8.0, 0.0)
  carry(tab, Vector { x: 1200.0, y: 850.0 }, -200.0, 0.0)
  wait(1s)
  expect scene(tab) == before and tab.attribute("Tilly", "aria-pressed") == "true"
}

test "two fingers carry two cones, which can't both be left in one place" {
  set_time_limit(120s)
  tab = open_set_up()
  (dot, bumble) = (hub(tab, "dot"), hub(tab, "bumble"))
  tab.finger_down(css(".lot"), dot.x, dot.y, finger: 1)
  tab.finger_down(css(".lot"), bumble.x, bumble.y, finger: 2)
  tab.finger_move(css(".lot"), 1000.0, dot.y + 220.0 * 0.6, finger: 1)
  tab.finger_move(css(".lot"), 1020.0, bumble.y + 215.0 * 0.6, finger: 2)
  expect hub(tab, "dot").x.is_near(1000.0, 2.0) and hub(tab, "bumble").x.is_near(1020.0, 2.0)
  tab.finger_up(finger: 1)
  tab.finger_up(finger: 2)
  expect place(tab, "Dot") == [1000.0, 900.0] and place(tab, "Bumble") == [1120.0, 900.0]
}

test "a cone that's in the air at Go, or as the touch is lost, goes back to its place" {
  set_time_limit(120s)
  tab = open_set_up()
  dot = hub(tab, "dot")
  tab.finger_down(css(".lot"), dot.x, dot.y)
  tab.finger_move(css(".lot"), 1000.0, 800.0)
  if each(true, false) {
    tab.cancel_touch()
  } else {
    tab.press_in("Go", "enter")
    tab.finger_up()
    expect tab.is_enabled("Skip")
    tab.click("Set up again")
  }

  expect hub(tab, "dot") == dot
}

test "a cone that's being carried when the tab is left goes back, and nothing is saved" {
  set_time_limit(120s)
  tab = open_set_up()
  dot = hub(tab, "dot")
  point_in_lot(tab, dot)
  tab.pointer_down()
  point_in_lot(tab, dot + Vector { x: 160.0, y: 220.0 * 0.6 })
  expect place(tab, "Dot") == [1000.0, 900.0]
  tab.hide()
  tab.show()
  expect place(tab, "Dot") == [840.0, 680.0]
  tab.pointer_up()
  expect place(tab, "Dot") == [840.0, 680.0] and tab.stored(:local, "shot") is none
}

test "a second finger takes a cone from the first" {
  set_time_limit(120s)
  tab = open_set_up()
  dot = hub(tab, "dot")
  for finger in [1, 2] { tab.finger_down(css(".lot"), dot.x, dot.y, finger: finger) }
  tab.finger_move(css(".lot"), dot.x, dot.y + 250.0 * 0.6, finger: 1)
  tab.finger_up(finger: 1)
  expect place(tab, "Dot") == [840.0, 680.0]
  tab.finger_move(css(".lot"), dot.x + 160.0, dot.y + 220.0 * 0.6, finger: 2)
  tab.finger_up(finger: 2)
  expect place(tab, "Dot") == [1000.0, 900.0]
}

test "in a set-up, a drag of 15 mm along the ground is a tap, and one of 20 mm carries" {
  set_time_limit(120s)
  tab = open_set_up()
  carry(tab, hub(tab, "dot"), 0.0, -15.0)
  expect place(tab, "Dot") == [840.0, 680.0]
  carry(tab, hub(tab, "dot"), 0.0, -20.0)
  expect place(tab, "Dot") == [840.0, 660.0]
}

test "the arrow follows the aim and the power, and its knob sets them" {
  set_time_limit(120s)
  tab = open_set_up()
  expect numbers(tab, ".aim-knob", "transform") == [620.0, 592.0]
  carry(tab, Vector { x: 620.0, y: 592.0 }, -450.0, -252.0)
  expect aim_and_power(tab) == ["Straight back", "4"]
  expect numbers(tab, ".aim-knob", "transform") == [170.0, 440.8]
  expect numbers(tab, ".arrow", "transform").last() == -90.0
  expect tab.texts(css(".aim-knob")) == ["4"] and place(tab, "the car") == [170.0, 600.0]

  point_in_lot(tab, Vector { x: 900.0, y: 800.0 })
  expect tab.value("Power") == "4"
  tab.click("Go")
  expect tab.count(css(".arrow")) == 0
}

test "on an arrow that's cut short, the power changes by how far the knob is dragged" {
  set_time_limit(120s)
  tab = open_set_up()
  tab.type("Aim", "180")
  knob = drawn_at(tab, ".aim-knob")
  carry(tab, knob, 66.0, 0.0)
  expect aim_and_power(tab) == ["Left", "8"] and drawn_at(tab, ".aim-knob") == knob
  expect place(tab, "the car") == [170.0, 600.0]
}
