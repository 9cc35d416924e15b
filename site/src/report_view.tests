import test_tabs { BrowserTab, css, open_tab, wait }
import ./helpers/openers { open_five_back }
import ./helpers/readers { hub, is_labeled, numbers, scene, standing_out, tilt, verdicts }
import ./helpers/samples { steadier_dozy }
import ./helpers/steps { drag_on_bench, point_in_lot, save_design, skip_a_run, watch_to_end }
import ./vector { Vector }

with test_tabs

const up = "Stayed up"
const five_back: List<Text> = [up, "Knocked down", "Still down", up, up, "Got back up", up, up]

test "the result shows each cone on its last rest, with its verdict" {
  tab = open_five_back()
  tab.set_frame_rate(20)
  tab.click("Go")
  wait(1s)
  expect verdicts(tab).is_empty()
  watch_to_end(tab)
  expect verdicts(tab) == five_back and standing_out(tab).is_empty()
  expect tab.texts(css(".result .rest"))
    == ["Upright", "107.25° right", "107° right", "18.25° right"] + List<Text>.filled(4, "Upright")
  expect numbers(tab, ".result li:nth-child(2) svg > g", "transform")[2] == 107.25
}

test "each verdict has its own style and emblem, which the cones that share it share" {
  tab = open_five_back()
  skip_a_run(tab)
  cards = List.filled_by(8, i => ".result li:nth-child({i + 1})")
  styles = cards.map(it => tab.attribute(css(it), "data-verdict"))
  emblems = cards.map(it => tab.attribute(css("{it} .emblem path:first-child"), "d"))
  expect verdicts(tab) == five_back
  for i, one in five_back {
    for j, other in five_back {
      expect (styles[i] == styles[j]) == (one == other)
      expect (emblems[i] == emblems[j]) == (one == other)
    }
  }
}

test "a verdict that the bench has changed stands out, unless it's another shot" {
  set_time_limit(120s)
  tab = open_five_back()
  skip_a_run(tab)
  end = scene(tab)
  tab.click("Dozy")
  drag_on_bench(tab, (0.0, 9.0), (0.0, 30.0))
  expect verdicts(tab) == five_back and is_labeled(tab)
  skip_a_run(tab)
  expect verdicts(tab)[1] == "Got back up" and not is_labeled(tab)
  expect standing_out(tab) == ["Dozy", "Was “Knocked down”"]

  tab.click("Undo")
  skip_a_run(tab)
  expect scene(tab) == end and standing_out(tab) == ["Dozy", "Was “Got back up”"]

  tab.type("Power", "7")
  skip_a_run(tab)
  expect verdicts(tab)[1] == "Got back up" and verdicts(tab)[5] == up
  expect standing_out(tab).is_empty()
}

test "pressing the rest that's already picked doesn't label the result, but another rest does" {
  tab = open_five_back()
  tab.click("Start over")
  skip_a_run(tab)
  tab.click("Set up again")
  tab.click("Upright")
  expect not is_labeled(tab)
  tab.click("Flop")
  tab.click("107° left")
  expect is_labeled(tab)
}

test "pressing the rest that a reshaped cone starts on doesn't stop a verdict from standing out" {
  tab = open_five_back()
  tab.click("Tilly")
  tab.click("18.25° right")
  tab.type("Heaviness", "200")
  expect tab.texts(css(".rests [aria-pressed=true]")) == ["18.75° right"]
  skip_a_run(tab)
  expect verdicts(tab)[1] == "Knocked down"
  tab.click("Set up again")
  tab.click("18.75° right")
  expect not is_labeled(tab)
  tab.click("Dozy")
  for _ in 0..4 { tab.press_in("Weight", "shift+down") }
  skip_a_run(tab)
  expect verdicts(tab)[1] == "Got back up" and standing_out(tab) == ["Dozy", "Was “Knocked down”"]
}

test "a press on the rest that's already picked is the pick when the cone is next reshaped" {
  tab = open_five_back()
  tab.click("Flop")
  is_pressed = each(true, false)
  if is_pressed { tab.click("107° right") }
  tab.type("Heaviness", "110")
  expect (tilt(tab, "flop") > 0.0) == is_pressed
}

test "the result keeps showing the cones that ran, through any work at the bench" {
  tab = open_five_back()
  skip_a_run(tab)
  outline = tab.attribute(css(".result li:first-child .shell"), "d")
  for button in ["Poke", "Upright", "Surprise"] { tab.click(css(".workshop button", text: button)) }
  expect verdicts(tab) == five_back
  expect tab.attribute(css(".result li:first-child .shell"), "d") == outline
}

test "a run that's called off isn't the one that the next is compared with" {
  tab = open_five_back()
  skip_a_run(tab)
  save_design(tab, :dozy, steadier_dozy)
  tab.click("Go")
  wait(2s)
  tab.click("Poke")
  skip_a_run(tab)
  expect standing_out(tab) == ["Dozy", "Was “Knocked down”"]
  skip_a_run(tab)
  expect standing_out(tab).is_empty()
}

test "a cone's tile, X-ray, Sound and the like don't call a run off" {
  tab = open_five_back()
  tab.set_frame_rate(20)
  tab.click("Go")
  wait(300ms)
  for control in ["Tilly", "X-ray", "Sound", "Sound", "Mirror"] { tab.click(control) }
  tab.press_in("Power", "right")
  tab.store(:local, "cones", `{"designs":{"pip":{}}}`)
  watch_to_end(tab)
  expect verdicts(tab) == five_back
}

test "any push or change calls a run off, with no result" {
  tab = open_five_back()
  tab.set_frame_rate(20)
  tab.click("Tilly")
  tab.press_in("Tip", "up")
  skip_a_run(tab)
  tab.click("Go")
  wait(300ms)
  way = each(
    "poke",
    "put down",
    "drive",
    "bench",
    "undo",
    "aim",
    "cone elsewhere",
    "shot elsewhere",
    "leave",
  )
  match way {
    "poke" => tab.click("Poke")
    "put down" => tab.click(css(".rests button"))
    "drive" => tab.press("down")
    "bench" => tab.press_in("Tip", "up")
    "undo" => tab.press("ctrl+z")
    "aim" => tab.press_in("Aim", "right")
    "cone elsewhere" => save_design(tab, :dozy, steadier_dozy)
    "shot elsewhere" => {
      other = open_tab("/")
      other.click("Set up a shot")
      other.type("Power", "9")
      other.close()
    }
    else => {
      tab.click("Free play")
      tab.click("Set up a shot")
    }
  }

  wait(100ms)
  expect tab.is_disabled("Skip")
  wait(12s)
  expect verdicts(tab).is_empty()
}

test "a tap in the lot calls a run off, and the next ends as the first did" {
  set_time_limit(120s)
  tab = open_five_back()
  tab.set_frame_rate(20)
  skip_a_run(tab)
  end = scene(tab)
  tab.click("Go")
  wait(300ms)
  point_in_lot(tab, hub(tab, "tilly") + Vector { y: -40.0 })
  tab.pointer_down()
  tab.pointer_up()
  wait(12s)
  expect verdicts(tab).is_empty() and scene(tab) != end
  skip_a_run(tab)
  expect verdicts(tab) == five_back and scene(tab) == end
}

test "the result fits a phone, and the bench doesn't jump when a change brings back the set-up" {
  set_time_limit(120s)
  tab = open_five_back()
  tab.resize(each(320, 700), 740)
  skip_a_run(tab)
  expect not tab.overflows_horizontally(css("html, .result ul, .result li"))
  drop = tab.bounding_box(css(".bench")).y - tab.bounding_box(css("h1")).y
  save_design(tab, :dozy, steadier_dozy)
  expect (tab.bounding_box(css(".bench")).y - tab.bounding_box(css("h1")).y).is_near(drop, 0.1)
}
