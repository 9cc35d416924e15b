import test_tabs { css, open_tab, wait }
import ./helpers/openers { open_still_lot }
import ./helpers/readers { car, pins, reading, tilt }
import ./helpers/steps { drag_on_bench }

with test_tabs

test "with its weight slid up high, Pip lies down in the lot" {
  set_time_limit(120s)
  tab = open_still_lot()
  drag_on_bench(tab, (0.0, 40.0), (2.0, -60.0))
  expect reading(tab, "Weight") == "60 mm above the brim, 0 mm right"
  expect pins(tab, "stable") == [-109.25, 109.25]
  wait(8s)
  expect tilt(tab, "pip").abs() == 109.25 and tilt(tab, "dot") == 0.0
}

test "the weight can't be dragged out through the base" {
  tab = open_tab("/")
  drag_on_bench(tab, (0.0, 40.0), (0.0, 110.0))

  // The base is 60 deep, its wall is 3 thick, and the weight's radius is 15.8.
  expect reading(tab, "Weight") == "41 mm below the brim, 0 mm right"
}

test "a knob bends both sides of the base, or just its own once Mirror is off" {
  tab = open_tab("/")
  drag_on_bench(tab, (62.0, 0.0), (77.0, 9.0))
  expect reading(tab, "Right shoulder") == "75 mm" and reading(tab, "Left shoulder") == "75 mm"
  tab.click("Mirror")
  drag_on_bench(tab, (-75.0, 0.0), (100.0, 0.0))
  expect reading(tab, "Right shoulder") == "75 mm" and reading(tab, "Left shoulder") == "40 mm"
  expect reading(tab, "Bottom") == "60 mm"
}

test "pushing the bottom in carries the weight along, and pulling it out lets the weight back" {
  tab = open_tab("/")
  drag_on_bench(tab, (0.0, 60.0), (0.0, 45.0))
  expect reading(tab, "Weight") == "26 mm below the brim, 0 mm right"
  drag_on_bench(tab, (0.0, 45.0), (0.0, 70.0))
  expect reading(tab, "Weight") == "40 mm below the brim, 0 mm right"
}

test "a press on bare paper moves nothing, and nor does a pointer that has let go" {
  tab = open_tab("/")
  drag_on_bench(tab, (120.0, -80.0), (0.0, -180.0))
  expect reading(tab, "Tip") == "150 mm"
  drag_on_bench(tab, (0.0, -150.0), (0.0, -180.0))
  tab.point_at(css(".bench"), 0.0, -120.0)
  expect reading(tab, "Tip") == "180 mm"
}

test "choosing another cone in the middle of a drag leaves that cone alone" {
  tab = open_tab("/")
  tab.point_at(css(".bench"), 0.0, -150.0)
  tab.pointer_down()
  tab.press_in("Dot", "enter")
  tab.point_at(css(".bench"), 0.0, -190.0)
  tab.pointer_up()
  expect reading(tab, "Tip") == "115 mm"
}

test "the arrow keys move a part that has the focus, and not the car" {
  tab = open_tab("/")
  start = car(tab)
  tab.focus("Weight")
  tab.press("shift+up")
  tab.key_down("left")
  wait(300ms)
  expect reading(tab, "Weight") == "34 mm below the brim, 1 mm left" and car(tab) == start
}

test "a light weight can't right Pip from its side" {
  tab = open_tab("/")
  tab.type("Heaviness", "40")
  expect tab.texts(css("output")) == ["40 g"]
  expect pins(tab, "stable") == [-109.0, 0.0, 109.0]
}

test "a second finger that strays over the bench doesn't move or drop the held knob" {
  tab = open_tab("/")
  tab.finger_down(css(".bench"), 0.0, -150.0, finger: 1)
  tab.finger_down(css(".bench"), 80.0, -100.0, finger: 2)
  tab.finger_move(css(".bench"), 80.0, -190.0, finger: 2)
  tab.finger_up(finger: 2)
  expect reading(tab, "Tip") == "150 mm"
  tab.finger_move(css(".bench"), 0.0, -120.0, finger: 1)
  expect reading(tab, "Tip") == "120 mm"
}

test "a knob that doesn't move doesn't take its twin along" {
  tab = open_tab("/")
  tab.click("Mirror")
  drag_on_bench(tab, (60.0, 0.0), (80.0, 0.0))
  tab.click("Mirror")
  tab.press_in("Left shoulder", "up")
  expect reading(tab, "Left shoulder") == "60 mm" and reading(tab, "Right shoulder") == "80 mm"
  tab.press_in("Left shoulder", "left")
  expect reading(tab, "Left shoulder") == "61 mm" and reading(tab, "Right shoulder") == "61 mm"
}
