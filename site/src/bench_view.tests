import test_tabs { css, open_tab }
import ./helpers { hub, numbers, open_still_lot, pins, point_in_lot }

with test_tabs

test "the bench marks the rim of whichever cone is chosen" {
  tab = open_tab("/")
  expect tab.texts(css(".workshop h2")) == ["Pip snaps upright"]
  expect numbers(tab, ".pin[data-kind=stable]", "transform") == [0.0, 60.0, 0.0]
  expect numbers(tab, ".pin[data-kind=unstable]", "transform") == [0.0, -150.0, 180.0]

  // Flop's brim is 43 mm wider than its cap, and 143 below it, so its sides slope by 17°.
  tab.click("Flop")
  expect tab.texts(css(".workshop h2")) == ["Flop prefers lying down"]
  expect pins(tab, "stable") == [-107.0, 107.0] and pins(tab, "unstable") == [-180.0, 0.0]
}

// Pip's shell weighs 31.4 g and balances 24.4 mm above the hub. Its weight is 200 g, 40 below.
test "the bench shows the weight and the center of weight where they are" {
  tab = open_tab("/")
  expect numbers(tab, ".weight", "cy") == [40.0]
  expect numbers(tab, ".center", "transform")[1].is_near((8000.0 - 31.4 * 24.4) / 231.4, 0.05)
}

test "touching a cone in the lot puts it on the bench" {
  tab = open_still_lot()
  point_in_lot(tab, hub(tab, "tilly"))
  tab.pointer_down()
  expect tab.texts(css(".workshop h2")) == ["Tilly likes to lean"]
  expect tab.attribute("Tilly", "aria-pressed") == "true"
}
