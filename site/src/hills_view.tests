import test_tabs { BrowserTab, css, open_tab, wait }
import ./helpers/openers { open_still_lot, open_with_pip }
import ./helpers/readers { numbers, tilt }
import ./helpers/samples { thin, top_heavy }
import ./helpers/steps { save_design }
import ./recipes { assortment }

with test_tabs

// The graph has one unit for each degree, and upright is at 192.
test "the graph's valleys are where Flop lies down, and its ball is in one of them" {
  tab = open_still_lot()
  tab.click("Flop")
  line = numbers(tab, ".skyline", "d")
  heights = List.filled_by(361, i => -line[2 * i + 1])
  valleys = List
    .filled_by(359, i => i + 1)
    .filter(i => { heights[i - 1] > heights[i] and heights[i] < heights[i + 1] })

  expect valleys.map(i => line[2 * i]) == [192.0 - 107.0, 192.0 + 107.0]
  expect numbers(tab, ":nth-child(1 of [data-hill=stable])", "transform")[..2] == [85.0, 78.0]
  expect numbers(tab, ".ball", "transform")[..2] == [299.0, 78.0]
}

test "the graph of a cone that leans right has its valley on the right" {
  tab = open_still_lot()
  tab.click("Tilly")
  expect numbers(tab, "[data-hill=stable]", "transform")[..2] == [192.0 + tilt(tab, "tilly"), 78.0]
}

test "the ball rolls as the chosen cone tilts" {
  tab = open_tab("/")
  tab.click("Poke")
  for _ in 0..5 {
    wait(130ms)
    expect numbers(tab, ".ball", "transform")[0].is_near(192.0 + tilt(tab, "pip"), 0.02)
  }
}

fn has_covered_sign(tab: BrowserTab) -> Bool {
  rests = tab.bounding_boxes(css(".hills .rest-sign"))
  tab.bounding_boxes(css(".hills .tipping-sign")).any(sign => rests.any(it => it.overlaps(sign)))
}

fn has_covered_title(tab: BrowserTab) -> Bool {
  title = tab.bounding_box(css(".hills text", text: "How high the center of weight is"))
  tab.bounding_boxes(css(".hills > :not(text)")).any(it => it.overlaps(title))
}

test "a resting mark and a tipping point that are close together can both be seen" {
  tab = open_with_pip(thin)
  tab.resize(each(1280, 390), 900)
  expect tab.count(css(".hills .rest-sign")) == 3 and tab.count(css(".hills .tipping-sign")) == 3
  expect not has_covered_sign(tab)
}

test "the title can be read when upright is near the top of the graph" {
  tab = open_with_pip(top_heavy)
  tab.resize(each(1280, 390), 900)
  tab.click("Upright")
  expect not has_covered_title(tab)
}

test "every sort of cone's marks are at their angles, clear of the other kind and of the words" {
  set_time_limit(120s)
  tab = open_tab("/")
  for cone in assortment() {
    save_design(tab, :pip, cone.design)
    expect not has_covered_sign(tab)

    line = tab.bounding_box(css(".skyline"))
    words = tab.bounding_boxes(css(".hills text"))
    signs = tab.bounding_boxes(css(".hills .rest-sign, .hills .tipping-sign"))
    expect signs.size == cone.marks.size
    for i, sign in signs {
      degrees = (sign.x + sign.width / 2.0 - line.x) / line.width * 360.0 - 180.0
      expect degrees.is_near(cone.marks[i].tilt.to_degrees(), 0.1)
      expect not words.any(it => it.overlaps(sign))
    }

    // The ball rides a little above the line, and can be on top of the highest hill.
    ball = tab.bounding_box(css(".ball"))
    expect words[0].y + words[0].height < line.y - 1.25 * ball.height
  }
}
