// Ways to read back what the page shows. None of them changes anything.
import test_tabs { BrowserTab, css }
import ../cast { Member }
import ../vector { Vector }

// All the numbers in an attribute of the one element that a selector finds.
pub fn numbers(tab: BrowserTab, selector: Str, attribute: Str) -> List<F64> {
  text = tab.attribute(css(selector), attribute) else panic("{selector} has no {attribute}")
  text.replace("(", " ").replace(")", " ").words().list().filter_map(word => word.to_float())
}

// Where an element is drawn in its picture.
pub fn drawn_at(tab: BrowserTab, selector: Str) -> Vector {
  transform = numbers(tab, selector, "transform")
  Vector { x: transform[0], y: transform[1] }
}

// Where a cone's hub is in the lot's picture.
pub fn hub(tab: BrowserTab, name: Str) -> Vector { drawn_at(tab, "[data-cone={name}]") }

// Where the car stands in the lot's picture.
pub fn car(tab: BrowserTab) -> Vector { drawn_at(tab, ".car") }

// How many degrees a cone in the lot leans to the right.
pub fn tilt(tab: BrowserTab, name: Str) -> F64 {
  numbers(tab, "[data-cone={name}]", "transform")[2]
}

// Where everything is drawn in the lot, and how it's turned.
pub fn scene(tab: BrowserTab) -> List<Text?> {
  Member.all.map(it => tab.attribute(css("[data-cone={it.name}]"), "transform"))
    + [tab.attribute(css(".car"), "transform"), tab.attribute(css(".car"), "style")]
}

// Where a thing stands in a set-up, in millimeters from the left and from the back.
pub fn place(tab: BrowserTab, name: Str) -> List<F64> {
  numbers(tab, "[aria-label='Move {name}']", "aria-valuetext")
}

// The shot's aim and power, in the page's words.
pub fn aim_and_power(tab: BrowserTab) -> List<Text> { tab.texts(css(".shot output")) }

// The result's verdicts, in the order of `Member.all`.
pub fn verdicts(tab: BrowserTab) -> List<Text> { tab.texts(css(".result .verdict")) }

// The name of each cone whose verdict stands out in the result, and what that verdict was.
pub fn standing_out(tab: BrowserTab) -> List<Text> { tab.texts(css(".changed :is(b, strong)")) }

// Whether the result says that it's out of date.
pub fn is_labeled(tab: BrowserTab) -> Bool { tab.is_visible("before your latest change") }

// Where a part of the cone on the bench is, in the page's words.
pub fn reading(tab: BrowserTab, part: Str) -> Text {
  tab.attribute(part, "aria-valuetext") else panic("{part} has no reading")
}

// The tilt in degrees that each pin of a kind stands for, as the bench draws them.
pub fn pins(tab: BrowserTab, kind: Str) -> List<F64> {
  List.filled_by(tab.count(css(".pin[data-kind={kind}]")), i => {
    -numbers(tab, ":nth-child({i + 1} of .pin[data-kind={kind}])", "transform")[2]
  })
}

// The warnings that are showing, without the cross that closes each.
pub fn notices(tab: BrowserTab) -> List<Text> {
  tab.texts(css("[data-kind=warning]"))
    .map(it => { it.strip_suffix(" ×") else panic("a notice can be closed") })
}

// How many pixels of the page are above the window.
pub fn scrolled(tab: BrowserTab) -> F64 { -tab.bounding_box(css("html")).y }
