import test_tabs { css, open_tab, wait }
import ./helpers/readers { reading }
import ./helpers/steps { drag_on_bench }

with test_tabs

test "a drag is one step for Undo, however many moves it takes" {
  tab = open_tab("/")
  expect tab.is_disabled("Undo") and tab.is_disabled("Reset")
  tab.point_at(css(".bench"), 0.0, -150.0)
  tab.pointer_down()
  for y in [-160.0, -170.0, -180.0] { tab.point_at(css(".bench"), 0.0, y) }
  tab.pointer_up()
  tab.click("Undo")
  expect reading(tab, "Tip") == "150 mm" and tab.is_disabled("Undo")
  tab.click("Redo")
  expect reading(tab, "Tip") == "180 mm" and tab.is_disabled("Redo")
}

test "Undo in the middle of a drag takes it back, and ends it" {
  tab = open_tab("/")
  tab.point_at(css(".bench"), 0.0, -150.0)
  tab.pointer_down()
  tab.point_at(css(".bench"), 0.0, -180.0)
  tab.press("ctrl+z")
  tab.point_at(css(".bench"), 0.0, -190.0)
  tab.pointer_up()
  expect reading(tab, "Tip") == "150 mm"
}

test "leaving the tab in the middle of a drag finishes it, as one step for Undo" {
  set_time_limit(120s)
  tab = open_tab("/")
  tab.point_at(css(".bench"), 0.0, -150.0)
  tab.pointer_down()
  tab.point_at(css(".bench"), 0.0, -180.0)
  tab.hide()
  tab.show()
  expect tab.stored(:local, "cones")?.contains(`"height":180`) == true
  tab.point_at(css(".bench"), 0.0, -190.0)
  tab.pointer_up()
  expect reading(tab, "Tip") == "180 mm"
  tab.click("Undo")
  expect reading(tab, "Tip") == "150 mm" and tab.is_disabled("Undo")
}

test "Undo goes back to the cone that was changed" {
  tab = open_tab("/")
  tab.click("Dot")
  tab.type("Heaviness", "100")
  tab.click("Brick")
  tab.click("Undo")
  expect tab.attribute("Dot", "aria-pressed") == "true" and tab.value("Heaviness") == "200"
  tab.reload()
  tab.click("Dot")
  expect tab.value("Heaviness") == "200"
}

test "a surprise outlasts a reload, and Reset brings the old cone back" {
  tab = open_tab("/")
  outline = tab.attribute(css(".cutaway"), "d")
  tab.click("Surprise")
  surprise = tab.attribute(css(".cutaway"), "d")
  tab.reload()
  expect surprise != outline and tab.attribute(css(".cutaway"), "d") == surprise
  tab.click("Reset")
  expect tab.attribute(css(".cutaway"), "d") == outline
}

test "two tabs keep each other's changes" {
  (first, second) = (open_tab("/"), open_tab("/"))
  first.press_in("Tip", "up")
  second.click("Dot")
  second.press_in("Tip", "down")
  wait(100ms)
  expect first.is_disabled("Undo") and reading(first, "Tip") == "151 mm"
  first.click("Dot")
  expect reading(first, "Tip") == "114 mm"
}

test "cones can still be changed when nothing can be saved" {
  tab = open_tab("/")
  tab.set_storage_full(true)
  tab.press_in("Tip", "up")
  tab.press_in("Tip", "up")
  tab.click("Undo")
  expect reading(tab, "Tip") == "151 mm"
}

// Dot's base holds its weight 27 mm down, which is a little short of where it was put.
test "a touch that doesn't move the weight leaves Redo as it was" {
  tab = open_tab("/")
  tab.click("Dot")
  tab.type("Heaviness", "300")
  tab.press_in("Tip", "up")
  tab.click("Undo")
  drag_on_bench(tab, (0.0, 25.0), (0.0, 25.2))
  tab.press_in("Weight", "down")
  expect not tab.is_disabled("Redo")
  tab.click("Redo")
  expect reading(tab, "Tip") == "116 mm"
}
