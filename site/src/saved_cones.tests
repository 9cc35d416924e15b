import test_tabs { BrowserTab, open_tab, wait }
import ./helpers/readers { notices, reading }

with test_tabs

const with_bad_dozy = `{"designs":{"pip":{"grams":100},"dozy":{"height":999}}}`
const about_dozy = "Dozy couldn’t be read from what was saved, and is back to its first design."

fn open_with_saved(text: Str) -> BrowserTab {
  tab = open_tab("/")
  tab.store(:local, "cones", text)
  tab.reload()
  tab
}

test "a saved cone that's impossible is ignored" {
  tab = open_tab("/")
  tab.store(:local, "cones", `{"designs":{"pip":{"height":170}}}`)
  tab.reload()
  expect reading(tab, "Tip") == "170 mm"
  tab.store(:local, "cones", `{"designs":{"pip":{"height":0}}}`)
  tab.reload()
  expect reading(tab, "Tip") == "150 mm"
}

test "a saved cone that can't be read doesn't cost the others" {
  tab = open_with_saved(with_bad_dozy)
  expect tab.value("Heaviness") == "100" and notices(tab) == [about_dozy]
  tab.click("Dozy")
  expect reading(tab, "Tip") == "165 mm" and tab.is_disabled("Reset")
  expect tab.stored(:local, "cones") == with_bad_dozy

  tab.click("Dot")
  tab.press_in("Tip", "up")
  tab.reload()
  expect tab.value("Heaviness") == "100" and notices(tab).is_empty()
  tab.click("Dot")
  expect reading(tab, "Tip") == "116 mm"
  expect tab.stored(:local, "cones.unread") == with_bad_dozy
}

test "if no saved design can be read, one notice says so, and the stars and the sound stay" {
  text = each("", "[1, 2]", `{"designs":7}`, `{"designs":{"pip":{"grams":1`)
  tab = open_tab("/")
  tab.click("Sound")
  tab.store(:local, "dares", `["tower"]`)
  tab.store(:local, "cones", text)
  tab.reload()
  expect tab.value("Heaviness") == "200"
  expect notices(tab)
    == ["None of the saved cones could be read, so all are back to their first designs."]

  tab.press_in("Tip", "up")
  tab.reload()
  expect reading(tab, "Tip") == "151 mm" and tab.stored(:local, "cones.unread") == text
  expect tab.attribute("Sound", "aria-pressed") == "false" and tab.is_visible("1 of 6")
}

test "an open page follows another tab's saves, even those that it can only partly read" {
  tab = open_tab("/")
  tab.store(:local, "cones", with_bad_dozy)
  wait(100ms)
  expect tab.value("Heaviness") == "100" and notices(tab) == [about_dozy]
  tab.store(:local, "cones", with_bad_dozy.replace("100", "120"))
  wait(100ms)
  expect tab.value("Heaviness") == "120" and notices(tab) == [about_dozy]
}

test "two tabs that open on an unreadable cone keep the rest, and each other's changes" {
  first = open_with_saved(with_bad_dozy)
  second = open_tab("/")
  first.press_in("Tip", "up")
  second.click("Dozy")
  second.press_in("Tip", "up")
  first.reload()
  expect first.value("Heaviness") == "100" and reading(first, "Tip") == "151 mm"
  first.click("Dozy")
  expect reading(first, "Tip") == "166 mm"
}

test "a full store loses neither the cones that can be read nor the text that can't" {
  tab = open_with_saved(with_bad_dozy)
  tab.set_storage_full(true)
  tab.press_in("Tip", "up")
  expect tab.stored(:local, "cones") == with_bad_dozy
  tab.set_storage_full(false)
  tab.click("Dot")
  tab.press_in("Tip", "up")
  tab.reload()
  expect tab.value("Heaviness") == "100" and reading(tab, "Tip") == "151 mm"
  expect tab.stored(:local, "cones.unread") == with_bad_dozy
}
