import test_tabs { css, open_tab, wait }
import ./cast { Member }
import ./helpers/readers { hub, standing_out, tilt, verdicts }
import ./helpers/steps { drag_on_bench, skip_a_run }

with test_tabs

test "the cones wobble as the page opens, and each settles in its own way" {
  tab = open_tab("/")
  expect tab.count(css(".cone")) == 8 and tilt(tab, "pip") > 10.0
  wait(12s)
  expect tilt(tab, "pip") == 0.0 and tilt(tab, "dozy") == 0.0
  expect 15.0 < tilt(tab, "tilly") < 25.0
  expect tilt(tab, "flop") > 100.0
  expect tab.count(css(".lot [data-mood=asleep]")) == 1

  // Pip's spot is 232 + 0.6 × 685 down the picture, and its base is 60 deep.
  expect hub(tab, "pip").y == 583.0
}

test "the example in README.md goes as it says" {
  set_time_limit(120s)
  tab = open_tab("/")
  tab.click("Set up a shot")
  skip_a_run(tab)
  expect verdicts(tab)[Int(Member.dozy)] == "Knocked down"
  tab.click("Dozy")
  drag_on_bench(tab, (0.0, 9.0), (0.0, 60.0))
  skip_a_run(tab)
  expect verdicts(tab)[Int(Member.dozy)] == "Got back up"
  expect standing_out(tab) == ["Dozy", "Was “Knocked down”"]
}

test "on a phone, the page fits, and the lot stays in sight above the bench" {
  tab = open_tab("/")
  tab.resize(360, 740)
  expect not tab.overflows_horizontally(css("html"))
  tab.click("Surprise")
  expect tab.bounding_box(css(".lot")).y == 0.0
}

test "random clicks and keys never break the page" {
  set_time_limit(120s)
  tab = open_tab("/")
  tab.set_frame_rate(10)
  tab.run_random_steps(80)
  expect tab.count(css(".cone")) == 8
}

test "random clicks and keys never break a shot" {
  set_time_limit(120s)
  tab = open_tab("/")
  tab.set_frame_rate(10)
  tab.click(each("Set up a shot", "Try Timber"))
  tab.click("Go")
  tab.run_random_steps(60)
  expect tab.count(css(".cone")) == 8
}
