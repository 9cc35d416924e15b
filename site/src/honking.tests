import test_tabs { BrowserTab, css, wait }
import ./cast { Member, first_design }
import ./helpers/openers { open_five_back, open_phone, open_set_up, open_still_lot }
import ./helpers/readers { car, hub, numbers, place, scene, tilt, verdicts }
import ./helpers/steps { point_in_lot, skip_a_run, watch_to_end }
import ./vector { Vector }

with test_tabs

fn open_quiet_lot() -> BrowserTab {
  tab = open_still_lot()
  tab.click("Sound")
  tab.set_frame_rate(50)
  tab
}

// Presses an arrow key on a thing in the set-up until it has gone this many millimeters.
fn move(tab: BrowserTab, name: Str, way: Str, distance: Int) {
  for _ in 0..distance / 50 { tab.press_in("Move {name}", "shift+{way}") }
  for _ in 0..distance % 50 / 5 { tab.press_in("Move {name}", way) }
}

fn looking(tab: BrowserTab, mood: Str) -> List<Member> {
  Member.all.filter(it => tab.count(css("[data-cone={it.name}] [data-mood={mood}]")) == 1)
}

// Honks in a still lot, and expects just these cones to hop straight up and land where they were.
fn expect_hops(tab: BrowserTab, members: [Member], honk: fn()) {
  (before, hubs) = (scene(tab), Member.all.map(it => hub(tab, it.name)))
  expect not tab.is_visible("Beep!")
  honk()
  wait(130ms)
  expect tab.is_visible("Beep!") and looking(tab, "startled") == members
  for i, member in Member.all {
    rise = hubs[i] - hub(tab, member.name)
    expect rise.x == 0.0 and if members.has(member) { 29.0 < rise.y <= 30.0 } else { rise.y == 0.0 }
  }

  expect scene(tab)[8..] == before[8..]
  wait(200ms)
  expect scene(tab) == before
  wait(500ms)
  expect scene(tab) == before
    and not tab.is_visible("Beep!")
    and looking(tab, "startled").is_empty()
}

test "in free play, Honk or H makes Pip alone hop" {
  set_time_limit(120s)
  tab = open_quiet_lot()
  expect_hops(tab, [:pip], () => tab.click("Honk"))
  for key in ["h", "H", "shift+h"] { expect_hops(tab, [:pip], () => tab.press(key)) }
  expect_hops(tab, [:pip], () => tab.press_in("Heaviness", "h"))
  for key in ["ctrl+h", "alt+h", "meta+h", "ctrl+shift+h"] {
    tab.press(key)
    expect not tab.is_visible("Beep!")
  }
}

test "five quick honks lift Pip no higher than one, and a held H honks once" {
  set_time_limit(120s)
  tab = open_quiet_lot()
  start = hub(tab, "pip").y
  var rises = List<F64>()
  for frame in 0..50 {
    if frame < 5 { tab.press("h") }
    wait(20ms)
    rises.push(start - hub(tab, "pip").y)
  }

  expect rises.max()?.round() == 30.0 and rises[13..].all(it => it == 0.0)
  expect_hops(tab, [:pip], () => tab.key_down("h"))
  tab.key_repeat("h")
  expect not tab.is_visible("Beep!")
  tab.key_up("h")
  expect_hops(tab, [:pip], () => tab.key_down("h"))
}

test "a cone that's held by its base doesn't hop, in free play or in a set-up" {
  set_time_limit(120s)
  tab = if each(true, false) { open_quiet_lot() } else { open_set_up(frame_rate: 50) }
  start = hub(tab, "pip")
  point_in_lot(tab, start + Vector { y: 20.0 })
  tab.pointer_down()
  tab.press("h")
  wait(130ms)
  expect tab.is_visible("Beep!") and hub(tab, "pip") == start and looking(tab, "startled") == [:pip]
}

fn tap_honk(tab: BrowserTab) {
  tab.finger_down("Honk", 20.0, 20.0, finger: 2)
  tab.finger_up(finger: 2)
}

test "a second finger honks while the first drives the car, which it goes on driving" {
  set_time_limit(120s)
  tab = open_phone(390, 844)
  tab.set_frame_rate(20)
  start = car(tab)
  tab.finger_down(css(".lot"), start.x, start.y)
  tab.finger_move(css(".lot"), start.x, start.y - 100.0)
  tap_honk(tab)
  expect tab.is_visible("Beep!")
  tab.finger_move(css(".lot"), start.x, start.y + 150.0)
  wait(1s)
  expect car(tab).y.is_near(start.y + 150.0, 5.0)
}

test "a second finger's honk startles a cone that the first holds, and it's still held" {
  set_time_limit(120s)
  tab = open_quiet_lot()
  tab.resize(390, 844)
  start = hub(tab, "pip")
  tab.finger_down(css(".lot"), start.x, start.y + 20.0)
  tap_honk(tab)
  wait(130ms)
  expect tab.is_visible("Beep!") and hub(tab, "pip") == start and looking(tab, "startled") == [:pip]
  tab.finger_move(css(".lot"), start.x, start.y + 100.0)
  wait(1s)
  expect hub(tab, "pip").y.is_near(start.y + 80.0, 5.0)
}

test "in a set-up, Pip hops at 400 mm from the car and not at 405, and stays where it's put" {
  tab = open_set_up(frame_rate: 50)
  move(tab, "Pip", "up", 85)
  move(tab, "Pip", "right", 70)
  expect place(tab, "Pip") == [570.0, 600.0]
  expect_hops(tab, [:pip], () => tab.click("Honk"))
  move(tab, "Pip", "right", 5)
  saved = tab.stored(:local, "shot")
  expect_hops(tab, [], () => tab.press("h"))
  expect tab.stored(:local, "shot") == saved
  tab.reload()
  tab.click("Set up a shot")
  expect place(tab, "Pip") == [575.0, 600.0]
}

test "a honk wakes Flop for a moment, and leaves the bench and the shot alone" {
  tab = open_set_up(frame_rate: 50)
  move(tab, "the car", "down", 300)
  move(tab, "the car", "right", 130)
  expect car(tab) == Vector { x: 300.0, y: 232.0 + 0.6 * 900.0 }
  tab.click("Tilly")
  saved = tab.stored(:local, "shot")
  expect_hops(tab, [:pip, :flop], () => tab.click("Honk"))
  expect tilt(tab, "flop") == 107.0 and looking(tab, "asleep") == [:flop]
  expect tab.attribute("Tilly", "aria-pressed") == "true" and tab.is_disabled("Undo")
  expect tab.stored(:local, "shot") == saved and tab.stored(:local, "cones") is none
}

test "a honk doesn't call a run off, and “Beep!” goes along with the car" {
  tab = open_set_up(frame_rate: 50)
  move(tab, "the car", "left", 40)
  move(tab, "the car", "down", 390)
  tab.type("Aim", "90")
  tab.type("Power", "2")
  expect place(tab, "the car") == [130.0, 990.0]
  tab.click("Go")
  wait(100ms)
  tab.click("Honk")
  for _ in 0..2 {
    wait(200ms)
    beep = numbers(tab, ".beep", "transform")
    expect beep[0] == 130.0 and 130.0 < car(tab).y - beep[1] < 165.0
    expect tab.is_enabled("Skip") and looking(tab, "startled").is_empty()
  }

  watch_to_end(tab)
  expect verdicts(tab)[2] == "Still down" and verdicts(tab).count(it => it == "Stayed up") == 7
}

test "after a run, the cones round the car hop, and the result stays" {
  tab = open_five_back()
  tab.set_frame_rate(50)
  skip_a_run(tab)
  result = tab.texts(css(".result li"))
  expect_hops(tab, [:dozy, :tilly, :stretch, :bumble], () => tab.click("Honk"))
  expect result.size == 8 and tab.texts(css(".result li")) == result
}

test "cones hop in a run, but it ends exactly as it does with no honk" {
  set_time_limit(120s)
  tab = open_five_back()
  tab.set_frame_rate(20)
  if each(true, false) { tab.click("Try Trading places") }
  skip_a_run(tab)
  (end, result) = (scene(tab), tab.texts(css(".result li")))

  tab.click("Go")
  start = hub(tab, "pip")
  tab.press("h")
  wait(100ms)
  expect start.y - hub(tab, "pip").y > 15.0

  // These come as the car hits the cones, and while they rock.
  for _ in 0..20 {
    tab.press("h")
    wait(150ms)
  }

  watch_to_end(tab)
  wait(1s)
  expect scene(tab) == end and tab.texts(css(".result li")) == result
}

test "a fright doesn't follow a cone into another lot" {
  tab = open_five_back()
  way = each("Free play", "Set up again", "Go", "Skip", "Tidy up")
  match way {
    "Tidy up" => tab.click("Free play")
    "Skip" => tab.click("Go")
    else => skip_a_run(tab)
  }

  tab.click("Honk")
  wait(50ms)
  expect tab.is_visible("Beep!") and not looking(tab, "startled").is_empty()
  tab.click(way)
  expect not tab.is_visible("Beep!") and looking(tab, "startled").all(it => it == :flop)
}

test "a press on the tip of a hopping cone takes that cone" {
  set_time_limit(120s)
  tab = if each(true, false) { open_quiet_lot() } else { open_set_up(frame_rate: 50) }
  tab.press_in("Tilly", "enter")
  tab.press("h")
  wait(130ms)
  point_in_lot(tab, hub(tab, "pip") - Vector { y: F64(first_design(:pip).height) })
  tab.pointer_down()
  expect tab.attribute("Pip", "aria-pressed") == "true"
}
