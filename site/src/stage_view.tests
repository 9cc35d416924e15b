import test_tabs { css, open_tab }

with test_tabs

test "the buttons under the lot stay on one row, from a phone's width up" {
  set_time_limit(120s)
  tab = open_tab("/")
  tab.set_frame_rate(4)
  for mode in ["Free play", "Set up a shot"] {
    tab.click(mode)
    for width in [360, 390, 450, 650, 940, 1100] {
      tab.resize(width, 740)
      boxes = tab.bounding_boxes(css(".toolbar button"))
      expect boxes.all(it => it.y < boxes[0].y + boxes[0].height) and tab.is_visible("Honk")
      expect not tab.overflows_horizontally(css("html, .toolbar, .toolbar button"))
    }

    tab.resize(320, 740)
    expect not tab.overflows_horizontally(css("html, .toolbar, .toolbar button"))
  }
}
