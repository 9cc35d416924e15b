import test_tabs { css, wait }
import ./helpers/openers { open_five_back }
import ./helpers/readers { is_labeled, numbers, scene, standing_out, verdicts }
import ./helpers/samples { five_back_verdicts, steadier_dozy }
import ./helpers/steps { drag_on_bench, save_design, skip_a_run, watch_to_end }

with test_tabs

test "the result shows each cone on its last rest, with its verdict" {
  tab = open_five_back()
  tab.set_frame_rate(20)
  tab.click("Go")
  wait(1s)
  expect verdicts(tab).is_empty()
  watch_to_end(tab)
  expect verdicts(tab) == five_back_verdicts and standing_out(tab).is_empty()
  expect tab.texts(css(".result .rest"))
    == ["Upright", "107.25° right", "107° right", "18.25° right"] + List<Text>.filled(4, "Upright")
  expect numbers(tab, ".result li:nth-child(2) svg > g", "transform")[2] == 107.25
}

test "each verdict has its own style and emblem, which the cones that share it share" {
  tab = open_five_back()
  skip_a_run(tab)
  cards = List.filled_by(8, i => ".result li:nth-child({i + 1})")
  styles = cards.map(it => tab.attribute(css(it), "data-verdict"))
  emblems = cards.map(it => tab.attribute(css("{it} .emblem path:first-child"), "d"))
  expect verdicts(tab) == five_back_verdicts
  for i, one in five_back_verdicts {
    for j, other in five_back_verdicts {
      expect (styles[i] == styles[j]) == (one == other)
      expect (emblems[i] == emblems[j]) == (one == other)
    }
  }
}

test "a verdict that the bench has changed stands out, unless it's another shot" {
  set_time_limit(120s)
  tab = open_five_back()
  skip_a_run(tab)
  end = scene(tab)
  tab.click("Dozy")
  drag_on_bench(tab, (0.0, 9.0), (0.0, 30.0))
  expect verdicts(tab) == five_back_verdicts and is_labeled(tab)
  skip_a_run(tab)
  expect verdicts(tab)[1] == "Got back up" and not is_labeled(tab)
  expect standing_out(tab) == ["Dozy", "Was “Knocked down”"]

  tab.click("Undo")
  skip_a_run(tab)
  expect scene(tab) == end and standing_out(tab) == ["Dozy", "Was “Got back up”"]

  tab.type("Power", "7")
  skip_a_run(tab)
  expect verdicts(tab)[1] == "Got back up" and verdicts(tab)[5] == "Stayed up"
  expect standing_out(tab).is_empty()
}

test "the result keeps showing the cones that ran, through any work at the bench" {
  tab = open_five_back()
  skip_a_run(tab)
  outline = tab.attribute(css(".result li:first-child .shell"), "d")
  for button in ["Poke", "Upright", "Surprise"] { tab.click(css(".workshop button", text: button)) }
  expect verdicts(tab) == five_back_verdicts
  expect tab.attribute(css(".result li:first-child .shell"), "d") == outline
}

test "a run that's called off isn't the one that the next is compared with" {
  tab = open_five_back()
  skip_a_run(tab)
  save_design(tab, :dozy, steadier_dozy)
  tab.click("Go")
  wait(2s)
  tab.click("Poke")
  skip_a_run(tab)
  expect standing_out(tab) == ["Dozy", "Was “Knocked down”"]
  skip_a_run(tab)
  expect standing_out(tab).is_empty()
}

test "the result fits a phone, and the bench doesn't jump when a change brings back the set-up" {
  set_time_limit(120s)
  tab = open_five_back()
  tab.resize(each(320, 700), 740)
  skip_a_run(tab)
  expect not tab.overflows_horizontally(css("html, .result ul, .result li"))
  drop = tab.bounding_box(css(".bench")).y - tab.bounding_box(css("h1")).y
  save_design(tab, :dozy, steadier_dozy)
  expect (tab.bounding_box(css(".bench")).y - tab.bounding_box(css("h1")).y).is_near(drop, 0.1)
}
