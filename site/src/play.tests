import test_tabs { css, open_tab, wait }
import ./cast { first_design }
import ./design { Design }
import ./helpers/openers { open_five_back }
import ./helpers/readers { car, hub, scene, tilt, verdicts }
import ./helpers/samples { five_back_verdicts, steadier_dozy }
import ./helpers/steps { point_in_lot, save_design, skip_a_run, watch_to_end }
import ./vector { Vector }

with test_tabs

test "setting up holds the lot still, and free play comes back as it was left" {
  tab = open_tab("/")
  tab.click("Sound")
  tab.set_frame_rate(20)
  tab.click("Shove the car")
  wait(15s)
  left = scene(tab)

  tab.click("Set up a shot")
  expect car(tab) == Vector { x: 170.0, y: 592.0 } and tilt(tab, "tilly") == 18.25
  first = scene(tab)
  tab.key_down("right")
  wait(1s)
  tab.key_up("right")
  expect scene(tab) == first and tab.is_disabled("Poke")

  skip_a_run(tab)
  tab.click("Free play")
  wait(1s)
  expect scene(tab) == left
}

// In free play, this Dozy ends upright at 50 frames a second and lying down at 144.
test "a shot ends the same way however it's watched, and whatever came before" {
  set_time_limit(120s)
  tab = open_five_back()
  save_design(tab, :dozy, Design { ..first_design(:dozy), weight_y: 15 })
  start = scene(tab)
  skip_a_run(tab)
  end = scene(tab)
  expect end != start

  way = each("50", "144", "uneven", "hidden", "halfway", "after free play", "twice")
  if way == "after free play" {
    tab.click("Free play")
    tab.set_frame_rate(20)
    for _ in 0..4 {
      tab.click("Shove the car")
      wait(15s)
    }

    tab.click("Set up a shot")
  }

  tab.set_frame_rate(way.to_int() else 60)
  tab.click("Go")
  wait(400ms)
  expect scene(tab) != end
  match way {
    "uneven" => for rate in [7, 300, 23, 144, 3, 61] {
      tab.set_frame_rate(rate)
      wait(350ms)
    }
    "hidden" => {
      tab.hide()
      wait(1m)
      tab.show()
    }
    "halfway" => {
      wait(3s)
      tab.click("Skip")
    }
    "twice" => tab.click("Go")
    else => {}
  }

  watch_to_end(tab)
  expect scene(tab) == end
}

test "a change of design or shot brings back the set-up" {
  tab = open_five_back()
  tab.click("Go")
  wait(500ms)
  if each(true, false) { tab.click("Skip") }
  expect car(tab).x > 500.0
  each(tab.press_in("Tip", "up"), tab.type("Power", "9"), tab.click("Set up again"))
  expect car(tab).x == 170.0 and tab.is_disabled("Skip")
}

test "a cone's tile, X-ray, Sound and the like don't call a run off" {
  tab = open_five_back()
  tab.set_frame_rate(20)
  tab.click("Go")
  wait(300ms)
  for control in ["Tilly", "X-ray", "Sound", "Sound", "Mirror"] { tab.click(control) }
  tab.press_in("Power", "right")
  tab.store(:local, "cones", `{"designs":{"pip":{}}}`)
  watch_to_end(tab)
  expect verdicts(tab) == five_back_verdicts
}

test "any push or change calls a run off, with no result" {
  tab = open_five_back()
  tab.set_frame_rate(20)
  tab.click("Tilly")
  tab.press_in("Tip", "up")
  skip_a_run(tab)
  tab.click("Go")
  wait(300ms)
  way = each(
    "poke",
    "put down",
    "drive",
    "bench",
    "undo",
    "aim",
    "cone elsewhere",
    "shot elsewhere",
    "leave",
  )
  match way {
    "poke" => tab.click("Poke")
    "put down" => tab.click(css(".rests button"))
    "drive" => tab.press("down")
    "bench" => tab.press_in("Tip", "up")
    "undo" => tab.press("ctrl+z")
    "aim" => tab.press_in("Aim", "right")
    "cone elsewhere" => save_design(tab, :dozy, steadier_dozy)
    "shot elsewhere" => {
      other = open_tab("/")
      other.click("Set up a shot")
      other.type("Power", "9")
      other.close()
    }
    else => {
      tab.click("Free play")
      tab.click("Set up a shot")
    }
  }

  wait(100ms)
  expect tab.is_disabled("Skip")
  wait(12s)
  expect verdicts(tab).is_empty()
}

test "a tap in the lot calls a run off, and the next ends as the first did" {
  set_time_limit(120s)
  tab = open_five_back()
  tab.set_frame_rate(20)
  skip_a_run(tab)
  end = scene(tab)
  tab.click("Go")
  wait(300ms)
  point_in_lot(tab, hub(tab, "tilly") + Vector { y: -40.0 })
  tab.pointer_down()
  tab.pointer_up()
  wait(12s)
  expect verdicts(tab).is_empty() and scene(tab) != end
  skip_a_run(tab)
  expect verdicts(tab) == five_back_verdicts and scene(tab) == end
}

test "Tidy up puts the car and the cones back" {
  set_time_limit(120s)
  tab = open_tab("/")
  (car_start, pip_start) = (car(tab), hub(tab, "pip"))
  tab.click("Shove the car")
  wait(1s)
  expect car(tab) != car_start
  tab.click("Tidy up")
  expect car(tab) == car_start and hub(tab, "pip") == pip_start
}
