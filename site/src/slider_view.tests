// Aim, Power and Heaviness, on a phone.
import test_tabs { BrowserTab, css }
import ./helpers/openers { open_phone }
import ./helpers/readers { hub, scrolled, verdicts }
import ./helpers/steps { bring_to, watch_to_end }

with test_tabs

fn open_set_up_on_phone() -> BrowserTab {
  tab = open_phone(390, 844)
  tab.click("Set up a shot")
  tab
}

fn readings(tab: BrowserTab) -> List<Text> { tab.texts(css("output")) }

fn thumbs(tab: BrowserTab) -> List<Text> { ["Aim", "Power", "Heaviness"].map(it => tab.value(it)) }

// Puts a finger down a share of the way along a slider, and moves it by so many pixels.
fn slide(tab: BrowserTab, slider: Str, share: F64, across: F64, down: F64) {
  box = tab.bounding_box(slider)
  (x, y) = (box.width * share, box.height / 2.0)
  tab.finger_down(slider, x, y)
  if (across, down) != (0.0, 0.0) { tab.finger_move(slider, x + across, y + down) }
}

fn swipe_up(tab: BrowserTab, slider: Str) {
  bring_to(tab, slider, 500)
  before = scrolled(tab)
  slide(tab, slider, 0.2, 0.0, -120.0)
  tab.finger_up()
  expect scrolled(tab) > before
}

test "a swipe that starts on a slider scrolls the page, and changes nothing" {
  set_time_limit(120s)
  tab = open_set_up_on_phone()
  for slider in ["Aim", "Power", "Heaviness"] {
    swipe_up(tab, slider)
    expect readings(tab) == ["Right", "10", "200 g"] and thumbs(tab) == ["0", "10", "200"]
  }

  expect tab.is_disabled("Undo")
  tab.reload()
  tab.click("Set up a shot")
  expect readings(tab) == ["Right", "10", "200 g"]
}

test "a swipe that starts on a slider doesn't call a run off" {
  set_time_limit(120s)
  tab = open_set_up_on_phone()
  tab.click("Go")
  for slider in ["Aim", "Heaviness"] { swipe_up(tab, slider) }
  expect tab.is_enabled("Skip")
  tab.set_frame_rate(20)
  watch_to_end(tab)
  expect verdicts(tab).size == 8
}

test "a finger that lands on a slider while another is scrolling doesn't set it" {
  set_time_limit(120s)
  tab = open_set_up_on_phone()
  slide(tab, "Aim", 0.2, 0.0, -120.0)
  tab.finger_down("Power", 10.0, 12.0, finger: 2)
  tab.finger_up(finger: 2)
  tab.finger_up()
  expect scrolled(tab) > 0.0 and readings(tab) == ["Right", "10", "200 g"]
}

test "a tap on a slider, a drag along it and the keys set it" {
  set_time_limit(120s)
  tab = open_set_up_on_phone()
  slide(tab, "Power", 0.02, 0.0, 0.0)
  tab.finger_up()
  expect readings(tab) == ["Right", "1", "200 g"]

  bring_to(tab, "Heaviness", 500)
  slide(tab, "Heaviness", 0.2, 120.0, 6.0)
  expect readings(tab)[2] == "300 g"
  tab.finger_up()
  tab.click("Undo")
  expect readings(tab)[2] == "200 g" and tab.is_disabled("Undo")

  slide(tab, "Heaviness", 0.02, 0.0, 0.0)
  tab.finger_up()
  swipe_up(tab, "Power")
  tab.press_in("Power", "right")
  tab.reload()
  tab.click("Set up a shot")
  expect readings(tab) == ["Right", "2", "20 g"]
}

test "a mouse sets a slider as soon as it's pressed, and drags it whichever way it strays" {
  tab = open_set_up_on_phone()
  tab.point_at("Power", 2.0, 12.0)
  tab.pointer_down()
  expect readings(tab)[1] == "1"
  tab.point_at("Power", tab.bounding_box("Power").width, 250.0)
  expect readings(tab)[1] == "10"
  tab.pointer_up()
}

test "a finger on Heaviness never changes a cone that's put on the bench after it landed" {
  set_time_limit(120s)
  tab = open_set_up_on_phone()
  bring_to(tab, "Heaviness", 600)
  (has_slid, slides_on) = (each(true, false), each(true, false))
  slide(tab, "Heaviness", 0.6, if has_slid { -100.0 } else { 0.0 }, 0.0)
  bumble = hub(tab, "bumble")
  tab.finger_down(css(".lot"), bumble.x, bumble.y, finger: 2)
  if slides_on { tab.finger_move("Heaviness", 30.0, 12.0) }
  tab.finger_up()
  tab.finger_up(finger: 2)
  expect tab.attribute("Bumble", "aria-pressed") == "true" and readings(tab)[2] == "280 g"

  slide(tab, "Heaviness", 0.98, 0.0, 0.0)
  tab.finger_up()
  expect readings(tab)[2] == "300 g"
  tab.click("Pip")
  expect readings(tab)[2] == if has_slid { "20 g" } else { "200 g" }
}
