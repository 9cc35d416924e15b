import test_tabs { BrowserTab, css, open_tab, wait }
import ./helpers/openers { open_still_lot, open_with_pip }
import ./helpers/readers { tilt }
import ./helpers/samples { thin, top_heavy }
import ./helpers/steps { save_design }
import ./recipes { assortment }

with test_tabs

// A name on two lines makes its button taller than "Upright" does, so this resets Pip to compare.
fn has_one_line_each(tab: BrowserTab) -> Bool {
  heights = tab.bounding_boxes(css(".rests button")).map(it => it.height)
  is_cut_off = tab.overflows_horizontally(css(".rests, .rests ul, .rests button"))
  tab.click("Reset")
  expect tab.texts(css(".rests li")) == ["Upright"]
  one_line = tab.bounding_box(css(".rests button")).height
  not is_cut_off and heights.all(it => it.is_near(one_line, 0.5))
}

test "a long name of a rest takes one line" {
  (design, angle) = each((thin, "99.25°"), (top_heavy, "111.25°"))
  tab = open_with_pip(design)
  tab.resize(each(1280, 390), 900)
  expect tab.texts(css(".rests li")) == ["{angle} left", "Upright", "{angle} right"]
  expect has_one_line_each(tab)
}

test "every sort of cone's rests take one line each, in narrow and wide windows" {
  set_time_limit(120s)
  tab = open_tab("/")
  for i, cone in assortment() {
    tab.resize([320, 390, 640, 930, 1280][i % 5], 900)
    save_design(tab, :pip, cone.design)
    expect tab.count(css(".rests li")) == cone.rests().size and has_one_line_each(tab)
  }
}

test "a cone stays in each way of resting that's listed for it" {
  tab = open_still_lot()
  tab.click("Brick")
  names = tab.texts(css(".rests li"))
  expect names.size == 5
  for name in names {
    tab.click(name)
    wait(3s)
    (degrees, side) = name.cut_text("° ")
    expected = if name == "Upright" { 0.0 } else { degrees.to_float() else panic("no angle") }
    expect tilt(tab, "brick") == if side == "left" { -expected } else { expected }
  }
}
