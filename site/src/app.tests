import test_tabs { becomes_true, css, open_tab, wait }
import ./helpers { hub, tilt }

with test_tabs

test "the cones wobble as the page opens, and each settles in its own way" {
  tab = open_tab("/")
  expect tab.count(css(".cone")) == 8 and tilt(tab, "pip") > 10.0
  wait(12s)
  expect tilt(tab, "pip") == 0.0 and tilt(tab, "dozy") == 0.0
  expect 15.0 < tilt(tab, "tilly") < 25.0
  expect tilt(tab, "flop") > 100.0
  expect tab.count(css(".lot [data-mood=asleep]")) == 1

  // Pip's spot is 232 + 0.6 × 685 down the picture, and its base is 60 deep.
  expect hub(tab, "pip").y == 583.0
}

test "a hit shows a burst for a moment" {
  tab = open_tab("/")
  expect tab.count(css(".burst")) == 0
  tab.click("Shove the car")
  expect becomes_true(1s, () => tab.count(css(".burst")) > 0)
  wait(5s)
  expect tab.count(css(".burst")) == 0
}

test "the sound stays off after a reload" {
  tab = open_tab("/")
  expect tab.attribute("Sound", "aria-pressed") == "true"
  tab.click("Sound")
  tab.reload()
  expect tab.attribute("Sound", "aria-pressed") == "false"
}
