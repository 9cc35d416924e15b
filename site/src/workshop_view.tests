import test_tabs { css, open_tab, wait }
import ./helpers/openers { open_still_lot }
import ./helpers/readers { numbers, tilt }

with test_tabs

// Pip's center of weight is 31.3 mm under the hub, and its gyration is 974 mm². So a sway takes
// 2π √((974 + 28.7²) / (4500 × 31.3)) = 0.71 seconds.
test "the words about a cone follow its design" {
  tab = open_tab("/")
  expect tab.texts(css(".sway")) == ["A small sway takes 0.7 seconds."]
  expect tab.texts(css(".rests h3")) == ["1 resting mark, 1 tipping point"]
  expect tab.texts(css(".rests li")) == ["Upright"]
  tab.type("Heaviness", "40")
  expect tab.texts(css(".workshop h2")) == ["Pip sways lazily"]
  expect tab.texts(css(".tile small"))[..3] == ["Lazy", "Lazy", "Sleepy"]
  expect tab.texts(css(".rests h3")) == ["3 resting marks, 3 tipping points"]
  expect tab.texts(css(".rests li")) == ["109° left", "Upright", "109° right"]
}

test "Poke nudges the chosen cone, and no other" {
  tab = open_still_lot()
  tab.click("Dot")
  tab.click("Poke")
  wait(150ms)
  expect tilt(tab, "dot") > 15.0 and tilt(tab, "pip") == 0.0
}

test "each small picture shows its cone at the right tilt" {
  tab = open_tab("/")
  expect numbers(tab, ".tile[aria-label=Pip] svg > g", "transform")[2] == 0.0
  expect numbers(tab, ".tile[aria-label=Flop] svg > g", "transform")[2].abs() == 107.0
  tab.click("Flop")
  expect tab.texts(css(".rests li")) == ["107° left", "107° right"]
  expect numbers(tab, ".rests li:first-child svg > g", "transform")[2] == -107.0
  expect numbers(tab, ".rests li:last-child svg > g", "transform")[2] == 107.0
}
