// Ways to read the page's drawings back.
import json
import test_tabs { BrowserTab, css, open_blank_tab, open_tab, wait }
import ./cast { Member }
import ./design { Design }
import ./vector { Vector }

// All the numbers in an attribute of the one element that a selector finds.
pub fn numbers(tab: BrowserTab, selector: Str, attribute: Str) -> List<F64> {
  text = tab.attribute(css(selector), attribute) else panic("{selector} has no {attribute}")
  text.replace("(", " ").replace(")", " ").words().list().filter_map(word => word.to_float())
}

// Where a cone's hub is in the lot's picture.
pub fn hub(tab: BrowserTab, name: Str) -> Vector {
  transform = numbers(tab, "[data-cone={name}]", "transform")
  Vector { x: transform[0], y: transform[1] }
}

// How many degrees a cone in the lot leans to the right.
pub fn tilt(tab: BrowserTab, name: Str) -> F64 {
  numbers(tab, "[data-cone={name}]", "transform")[2]
}

// Opens the page, and waits for the cones to stop wobbling.
pub fn open_still_lot() -> BrowserTab {
  tab = open_tab("/")
  tab.set_frame_rate(20)
  wait(10s)
  tab
}

pub fn open_phone(width: Int, height: Int) -> BrowserTab {
  tab = open_blank_tab()
  tab.add_touch_screen()
  tab.resize(width, height)
  tab.visit("/")
  tab.set_frame_rate(4)
  tab
}

// How many pixels of the page are above the window.
pub fn scrolled(tab: BrowserTab) -> F64 { -tab.bounding_box(css("html")).y }

// Scrolls until an element's middle is this many pixels down the window, if the page goes that far.
pub fn bring_to(tab: BrowserTab, target: Str, y: Int) {
  box = tab.bounding_box(target)
  tab.scroll_by(css("html"), 0.0, box.y + box.height / 2.0 - F64(y))
}

pub fn open_with_saved(text: Str) -> BrowserTab {
  tab = open_tab("/")
  tab.store(:local, "cones", text)
  tab.reload()
  tab
}

// Opens the page with this design on the bench.
pub fn open_with_pip(design: Design) -> BrowserTab { open_with_saved(saved_as(:pip, design)) }

// Puts a design on an open page's bench, as another tab would.
pub fn change_pip(tab: BrowserTab, design: Design) { change_cone(tab, :pip, design) }

fn saved_as(member: Member, design: Design) -> Text {
  `{"designs":{"` + member.name + `":` + json.encode(design) + "}}"
}

// It has a tipping point right beside each of its rests on its side.
pub const thin = Design { reaches: [40; 5], height: 187, grams: 210, weight_y: 13 }

// Its center of weight is almost at its highest when it stands upright.
pub const top_heavy = Design {
  reaches: [40, 84, 40, 84, 40],
  height: 100,
  grams: 300,
  weight_y: -200,
}

pub fn point_in_lot(tab: BrowserTab, point: Vector) { tab.point_at(css(".lot"), point.x, point.y) }

// Where the car stands in the lot's picture.
pub fn car(tab: BrowserTab) -> Vector {
  transform = numbers(tab, ".car", "transform")
  Vector { x: transform[0], y: transform[1] }
}

// The tilt in degrees that each pin of a kind stands for, as the bench draws them.
pub fn pins(tab: BrowserTab, kind: Str) -> List<F64> {
  List.filled_by(tab.count(css(".pin[data-kind={kind}]")), i => {
    -numbers(tab, ":nth-child({i + 1} of .pin[data-kind={kind}])", "transform")[2]
  })
}

// Drags from one point of the bench to another, in the cone's own millimeters.
pub fn drag_on_bench(tab: BrowserTab, from: (F64, F64), to: (F64, F64)) {
  tab.point_at(css(".bench"), from.0, from.1)
  tab.pointer_down()
  tab.point_at(css(".bench"), to.0, to.1)
  tab.pointer_up()
}

pub fn reading(tab: BrowserTab, part: Str) -> Text {
  tab.attribute(part, "aria-valuetext") else panic("{part} has no reading")
}

// Opens the page, and sets up the first shot with its aim turned 5° back.
pub fn open_five_back() -> BrowserTab {
  tab = open_tab("/")
  tab.click("Sound")
  tab.click("Set up a shot")
  tab.type("Aim", "5")
  tab
}

// Where everything is drawn in the lot, and how it's turned.
pub fn scene(tab: BrowserTab) -> List<Text?> {
  Member.all.map(it => tab.attribute(css("[data-cone={it.name}]"), "transform"))
    + [tab.attribute(css(".car"), "transform"), tab.attribute(css(".car"), "style")]
}

pub fn skip_a_run(tab: BrowserTab) {
  tab.click("Go")
  tab.click("Skip")
}

// Looking after every frame would take ten times as long.
pub fn watch_to_end(tab: BrowserTab) {
  for _ in 0..30 {
    if not tab.is_disabled("Skip") { wait(1s) }
  }

  expect tab.is_disabled("Skip")
}

// Saves a design as another tab would.
pub fn change_cone(tab: BrowserTab, member: Member, design: Design) {
  tab.store(:local, "cones", saved_as(member, design))
  wait(20ms)
}

// The result's verdicts, in the order of `Member.all`.
pub fn verdicts(tab: BrowserTab) -> List<Text> { tab.texts(css(".result .verdict")) }
