import test_tabs { css, open_tab, wait }
import ./cast { first_design }
import ./design { Design }
import ./helpers/openers { open_five_back }
import ./helpers/readers { car, scene, tilt }
import ./helpers/steps { save_design, skip_a_run, watch_to_end }

with test_tabs

test "setting up holds the lot still, and free play comes back as it was left" {
  tab = open_tab("/")
  tab.click("Sound")
  tab.set_frame_rate(20)
  tab.click("Shove the car")
  wait(15s)
  left = scene(tab)

  tab.click("Set up a shot")
  expect car(tab) == Vector { x: 170.0, y: 592.0 } and tilt(tab, "tilly") == 18.25
  first = scene(tab)
  tab.key_down("right")
  wait(1s)
  tab.key_up("right")
  expect scene(tab) == first and tab.is_disabled("Poke")

  skip_a_run(tab)
  tab.click("Free play")
  wait(1s)
  expect scene(tab) == left
}

// In free play, this Dozy ends upright at 50 frames a second and lying down at 144.
test "a shot ends the same way however it's watched, and whatever came before" {
  set_time_limit(120s)
  tab = open_five_back()
  save_design(tab, :dozy, Design { ..first_design(:dozy), weight_y: 15 })
  start = scene(tab)
  skip_a_run(tab)
  end = scene(tab)
  expect end != start

  way = each("50", "144", "uneven", "hidden", "halfway", "after free play", "twice")
  if way == "after free play" {
    tab.click("Free play")
    tab.set_frame_rate(20)
    for _ in 0..4 {
      tab.click("Shove the car")
      wait(15s)
    }

    tab.click("Set up a shot")
  }

  tab.set_frame_rate(way.to_int() else 60)
  tab.click("Go")
  wait(400ms)
  expect scene(tab) != end
  match way {
    "uneven" => for rate in [7, 300, 23, 144, 3, 61] {
      tab.set_frame_rate(rate)
      wait(350ms)
    }
    "hidden" => {
      tab.hide()
      wait(1m)
      tab.show()
    }
    "halfway" => {
      wait(3s)
      tab.click("Skip")
    }
    "twice" => tab.click("Go")
    else => {}
  }

  watch_to_end(tab)
  expect scene(tab) == end
}

test "a change of design or shot brings back the set-up" {
  tab = open_five_back()
  tab.click("Go")
  wait(500ms)
  if each(true, false) { tab.click("Skip") }
  expect car(tab).x > 500.0
  each(tab.press_in("Tip", "up"), tab.type("Power", "9"), tab.click("Set up again"))
  expect car(tab).x == 170.0 and tab.is_disabled("Skip")
}
