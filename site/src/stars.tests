import test_tabs { css, open_tab }
import ./helpers/readers { notices }

with test_tabs

test "stars that can't be read are lost with no notice, and don't cost the other kind" {
  (dares_text, puzzles_text, dare_count, puzzle_count) =
    each((`["strike","zzz"]`, `["timber"]`, 0, 1), (`["strike"]`, `["timber","zzz"]`, 1, 0))
  tab = open_tab("/")
  tab.store(:local, "dares", dares_text)
  tab.store(:local, "puzzles", puzzles_text)
  tab.reload()
  expect tab.texts(css(".dares h2")) == ["Dares {dare_count} of 6"]
  expect tab.texts(css(".puzzles h2")) == ["Puzzles {puzzle_count} of 3"]
  expect notices(tab).is_empty()
}
