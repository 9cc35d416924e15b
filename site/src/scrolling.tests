// Getting round the page with one finger.
import test_tabs { BrowserTab, css, wait }
import ./helpers/openers { open_phone }
import ./helpers/readers { car, reading, scrolled }
import ./helpers/steps { bring_to }

with test_tabs

const sideways_phones = [(844, 390), (667, 375), (800, 360), (915, 412), (568, 320)]

// Swipes through the middle of the window's height, and expects the page to go that way, unless
// it's at its end. How far it goes is up to Chromium, and varies with how busy the machine is.
fn swipe(tab: BrowserTab, height: Int, x: F64, down: F64) {
  (before, page) = (scrolled(tab), tab.bounding_box(css("html")))
  y = before + (F64(height) - down) / 2.0
  tab.finger_down(css("html"), x, y)
  tab.finger_move(css("html"), x, y + down)
  tab.finger_up()
  room = if down > 0.0 { before } else { page.height - F64(height) - before }
  expect room < 1.0 or (before - scrolled(tab)) * down > 0.0
}

fn shows_lot_and_buttons(tab: BrowserTab, height: Int) -> Bool {
  tab.bounding_boxes(css(".lot, .toolbar button"))
    .all(it => { it.y >= 0.0 and it.y + it.height <= F64(height) })
}

test "on a sideways phone, one finger gets to the foot of the page and back to the title" {
  set_time_limit(120s)
  (width, height) = sideways_phones[each(0..5)]
  tab = open_phone(width, height)
  foot = tab.bounding_box(css("html")).height - F64(height)
  while scrolled(tab) < foot - 1.0 { swipe(tab, height, 30.0, -300.0) }
  while scrolled(tab) > 0.0 { swipe(tab, height, F64(width) - 30.0, 300.0) }
}

test "a 44 pixel strip scrolls when the lot or the bench is in the middle of a sideways phone" {
  set_time_limit(120s)
  (width, height) = sideways_phones[each(0..5)]
  tab = open_phone(width, height)
  for selector in [".lot", ".bench"] {
    for (x, down) in [(1.0, -120.0), (45.0, 120.0)] {
      bring_to(tab, css(selector), height / 2)
      swipe(tab, height, x, down)
    }
  }
}

test "the whole lot and its buttons fit a sideways phone, in free play and in a set-up" {
  set_time_limit(120s)
  tab = open_phone(568, 320)
  tab.click(each("Free play", "Set up a shot"))
  for (width, height) in sideways_phones + List.filled_by(40, i => (570 + 10 * i, 320 + 3 * i)) {
    tab.resize(width, height)
    tab.scroll_by(css("html"), 0.0, tab.bounding_box(css(".lot")).y - 5.0)
    expect shows_lot_and_buttons(tab, height)
  }
}

test "on a sideways phone, a drag of the car or a bench knob moves it, and doesn't scroll" {
  set_time_limit(120s)
  (width, height) = sideways_phones[each(0..5)]
  tab = open_phone(width, height)
  bring_to(tab, css(".lot"), height / 2)
  (start, at_lot) = (car(tab), scrolled(tab))
  tab.finger_down(css(".lot"), start.x, start.y)
  tab.finger_move(css(".lot"), start.x, start.y - 200.0)
  wait(5s)
  tab.finger_up()
  expect car(tab).y.is_near(start.y - 200.0, 5.0) and scrolled(tab) == at_lot

  bring_to(tab, css(".bench"), height / 2)
  at_bench = scrolled(tab)
  tab.finger_down(css(".bench"), 60.0, 0.0)
  tab.finger_move(css(".bench"), 80.0, -40.0)
  tab.finger_up()
  expect reading(tab, "Right shoulder") == "80 mm" and scrolled(tab) == at_bench
}
