import test_tabs { BrowserTab, css }
import ./helpers { open_with_pip, thin, top_heavy }
import ./recipes { Recipe }

with test_tabs

// A name on two lines makes its button taller than "Upright" does, so this resets Pip to compare.
fn has_one_line_each(tab: BrowserTab) -> Bool {
  heights = tab.bounding_boxes(css(".rests button")).map(it => it.height)
  is_cut_off = tab.overflows_horizontally(css(".rests, .rests ul, .rests button"))
  if not tab.is_disabled("Reset") { tab.click("Reset") }
  expect tab.texts(css(".rests li")) == ["Upright"]
  one_line = tab.bounding_box(css(".rests button")).height
  not is_cut_off and heights.all(it => it.is_near(one_line, 0.5))
}

test "a long name of a rest takes one line" {
  (design, angle) = each((thin, "99.25°"), (top_heavy, "111.25°"))
  tab = open_with_pip(design)
  tab.resize(each(1280, 390), 900)
  expect tab.texts(css(".rests li")) == ["{angle} left", "Upright", "{angle} right"]
  expect has_one_line_each(tab)
}

test "any cone's rests take one line each, in any window" (recipe: Recipe, wider_by: u8) {
  set_time_limit(120s)
  tab = open_with_pip(recipe.cone().design)
  tab.resize(320 + 5 * Int(wider_by), 900)
  expect has_one_line_each(tab)
}
