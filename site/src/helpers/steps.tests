// Things that a player, or another tab, does to an open page.
import json { Json }
import test_tabs { BrowserTab, css, wait }
import ../cast { Member }
import ../design { Design }
import ../vector { Vector }

pub fn point_in_lot(tab: BrowserTab, point: Vector) { tab.point_at(css(".lot"), point.x, point.y) }

// Drags from one point of the bench to another, in the cone's own millimeters.
pub fn drag_on_bench(tab: BrowserTab, from: (F64, F64), to: (F64, F64)) {
  tab.point_at(css(".bench"), from.0, from.1)
  tab.pointer_down()
  tab.point_at(css(".bench"), to.0, to.1)
  tab.pointer_up()
}

// Makes each of these cones 20 g, and presses the last rest in its list.
pub fn lighten_and_lay_down(tab: BrowserTab, members: [Member]) {
  for member in members {
    tab.click(member.title)
    tab.type("Heaviness", "20")
    tab.click(css(".rests li:last-child button"))
  }
}

pub fn skip_a_run(tab: BrowserTab) {
  tab.click("Go")
  tab.click("Skip")
}

// Looking after every frame would take ten times as long.
pub fn watch_to_end(tab: BrowserTab) {
  for _ in 0..30 {
    if not tab.is_disabled("Skip") { wait(1s) }
  }

  expect tab.is_disabled("Skip")
}

// Scrolls until an element's middle is this many pixels down the window, if the page goes that far.
pub fn bring_to(tab: BrowserTab, target: Str, y: Int) {
  box = tab.bounding_box(target)
  tab.scroll_by(css("html"), 0.0, box.y + box.height / 2.0 - F64(y))
}

// This isn't the page's own type, so that a change to what the page can read back is noticed.
data SavedCones { designs: Map<Text, Design> = Map() }
SavedCones is Json

// Saves one cone's design as another tab would, and keeps those of the others.
pub fn save_design(tab: BrowserTab, member: Member, design: Design) {
  var saved = json.decode<SavedCones>(tab.stored(:local, "cones") else "\{}")
  saved.designs[member.name] = design
  tab.store(:local, "cones", json.encode(saved))
  wait(20ms)
}
