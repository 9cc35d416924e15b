import test_tabs { css, open_tab, wait }
import ./helpers/openers { open_five_back }
import ./helpers/readers { aim_and_power, notices }

with test_tabs

test "the aim goes all the way round, a degree at a time" {
  tab = open_five_back()
  expect aim_and_power(tab) == ["Right, 5° back", "10"]
  tab.type("Aim", "-90")
  expect aim_and_power(tab)[0] == "Straight forward"
  tab.type("Aim", "180")
  expect aim_and_power(tab)[0] == "Left"
  tab.click("Turn 1° counterclockwise")
  expect aim_and_power(tab)[0] == "Left, 1° forward"
  for _ in 0..3 { tab.click("Turn 1° clockwise") }
  expect aim_and_power(tab)[0] == "Left, 2° back"
}

test "the shot outlasts a reload, until Start over" {
  tab = open_five_back()
  tab.type("Power", "6")
  tab.reload()
  tab.click("Set up a shot")
  expect aim_and_power(tab) == ["Right, 5° back", "6"]
  tab.click("Start over")
  tab.reload()
  tab.click("Set up a shot")
  expect aim_and_power(tab) == ["Right", "10"]
}

test "two tabs keep each other's changes to the shot" {
  (first, second) = (open_five_back(), open_tab("/"))
  second.click("Set up a shot")
  second.type("Power", "3")
  first.click("Turn 1° clockwise")
  wait(100ms)
  expect aim_and_power(first) == ["Right, 4° back", "3"]
    and aim_and_power(second) == aim_and_power(first)
}

test "a shot can still be changed when nothing can be saved" {
  tab = open_five_back()
  tab.set_storage_full(true)
  for _ in 0..2 { tab.click("Turn 1° clockwise") }
  tab.type("Power", "6")
  expect aim_and_power(tab) == ["Right, 3° back", "6"]
}

test "a damaged shot goes back to the first, with a notice, and costs no design or star" {
  tab = open_five_back()
  good = tab.stored(:local, "shot") else panic("the shot wasn't saved")
  bad = each(
    "",
    "\{}",
    good.first_bytes(60),
    good.replace(`"power":10`, `"power":11`),
    good.replace(`"aim":5`, `"aim":5.5`),
    good.replace(`"x":500`, `"x":-4000`),
    good.replace(`{"place":{"x":500,"y":685}},`, ""),
  )

  tab.store(:local, "cones", `{"designs":{"pip":{"grams":100}}}`)
  tab.store(:local, "dares", `["fidget"]`)
  tab.store(:local, "shot", bad)
  tab.reload()
  expect notices(tab) == ["The saved shot couldn’t be read, so it’s back to the first shot."]
  expect tab.value("Heaviness") == "100" and tab.texts(css(".won b")) == ["Fidget"]
  tab.click("Set up a shot")
  expect aim_and_power(tab) == ["Right", "10"]

  tab.type("Power", "6")
  tab.reload()
  expect notices(tab).is_empty() and tab.stored(:local, "shot.unread") == bad
}
