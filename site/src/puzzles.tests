import test_tabs { BrowserTab, css, open_tab, wait }
import ./cast { first_design, things }
import ./design { Design }
import ./helpers/readers { hub, scene, verdicts }
import ./helpers/samples { cones_with, first_cones, played }
import ./helpers/steps { point_in_lot, skip_a_run, watch_to_end }
import ./layout { lay_out }
import ./recipes { Recipe }
import ./vector { Vector }

test "the first designs win no puzzle, and start where it puts them" {
  for puzzle in Puzzle.all {
    lot = lay_out(shot_of(puzzle), first_cones)
    expect things.all(it => lot.spot(it) == shot_of(puzzle).place(it).spot())
    expect not puzzle.is_won_by(played(shot_of(puzzle), first_cones))
  }
}

test "no one cone wins Trading places" (recipe: Recipe) {
  set_time_limit(120s)
  cones = cones_with(each(Member.pip, :flop), recipe.cone().design)
  expect not Puzzle.trading_places.is_won_by(played(shot_of(:trading_places), cones))
}

test "a run that would win hasn't won until it's over" {
  var run =
    Run(shot_of(:timber), cones_with(:bumble, Design { ..first_design(:bumble), grams: 60 }))
  while run.verdict(:bumble) != :knocked_down and not run.is_over() { run.step() }
  expect not Puzzle.timber.is_won_by(run)
  run.skip_to_end()
  expect Puzzle.timber.is_won_by(run)
}

fn open_puzzle(puzzle: Puzzle) -> BrowserTab {
  tab = open_tab("/")
  tab.set_frame_rate(20)
  tab.click("Sound")
  tab.click("Try {puzzle.title}")
  tab
}

// The puzzle has put its first cone on the bench.
fn solve_at_bench(tab: BrowserTab, puzzle: Puzzle) {
  match puzzle {
    :rise_and_shine => for _ in 0..2 { tab.press_in("Weight", "shift+down") }
    :timber => tab.type("Heaviness", "60")
    :trading_places => {
      tab.type("Heaviness", "20")
      tab.click("Flop")
      for _ in 0..14 { tab.press_in("Weight", "shift+down") }
    }
  }
}

fn solved(tab: BrowserTab) -> List<Text> { tab.texts(css(".puzzles .won b")) }

test "each puzzle is won at the bench, watched or skipped, and its star is kept" with test_tabs {
  set_time_limit(120s)
  puzzle = each(Puzzle.rise_and_shine, :timber, :trading_places)
  tab = open_puzzle(puzzle)
  skip_a_run(tab)
  expect solved(tab).is_empty() and tab.texts(css(".result h2")) == ["Not solved"]
  expect tab.count(css(".part:not(.done)")) == goal(puzzle).size

  solve_at_bench(tab, puzzle)
  tab.click("Go")
  each(tab.click("Skip"), watch_to_end(tab))
  expect solved(tab) == [puzzle.title] and tab.texts(css(".result h2")) == ["Solved!"]
  expect tab.count(css(".changed")) == goal(puzzle).size
  expect tab.texts(css(".part")) == List<Text>.filled(goal(puzzle).size, "Did its part")
  tab.reload()
  expect solved(tab) == [puzzle.title] and tab.texts(css(".puzzles h2")) == ["Puzzles 1 of 3"]
}

// The name, the verdict and the part of each cone that shows something of the goal.
fn parts(tab: BrowserTab) -> List<Text> {
  tab.texts(css(".result li:has(.part) :is(b, .verdict, .part)"))
}

test "a result says which cones did their part, and what the others must do" with test_tabs {
  set_time_limit(120s)
  tab = open_puzzle(:trading_places)
  flop: List<Text> = ["Flop", "Still down", "Didn’t do its part: it must get back up"]
  skip_a_run(tab)
  first = parts(tab)
  expect first[..3] == ["Pip", "Got back up", "Didn’t do its part: it must be knocked down"]
  expect first[3..] == flop

  // The parts are those of the run that's shown, until the next.
  tab.type("Heaviness", "20")
  expect parts(tab) == first
  skip_a_run(tab)
  expect parts(tab)[..3] == ["Pip", "Knocked down", "Did its part"] and parts(tab)[3..] == flop
  expect tab.texts(css(".changed b")) == ["Pip"] and tab.texts(css(".result h2")) == ["Not solved"]
  for width in [320, 710, 940] {
    tab.resize(width, 740)
    expect not tab.overflows_horizontally(css("html, .result ul, .result li"))
  }
}

test "a winning run that's called off wins no puzzle" with test_tabs {
  tab = open_puzzle(:timber)
  solve_at_bench(tab, :timber)
  tab.click("Go")
  wait(700ms)
  each(tab.press("up"), tab.click("Try Rise and shine"), tab.click("Set up a shot"))
  wait(15s)
  expect solved(tab).is_empty() and verdicts(tab).is_empty()
}

test "a puzzle's verdicts in the player's own shot win no puzzle" with test_tabs {
  tab = open_puzzle(:timber)
  solve_at_bench(tab, :timber)
  tab.store(:local, "shot", json.encode(shot_of(:timber)))
  tab.click("Set up a shot")
  skip_a_run(tab)
  expect verdicts(tab)[Int(Member.bumble)] == "Knocked down" and solved(tab).is_empty()
  expect tab.count(css(".part")) == 0
}

test "a puzzle can't be changed, and doesn't change the player's shot" with test_tabs {
  set_time_limit(120s)
  tab = open_puzzle(:rise_and_shine)
  expect tab.is_focused("Go") and tab.bounding_box(css(".lot")).y > 0.0
  expect tab.texts(css(".goal")) == ["Rise and shine: Dozy must get back up."]
  expect tab.is_disabled("107.25° left") and tab.count(css(".shot input, .handle")) == 0
  start = scene(tab)
  for grip in [hub(tab, "pip"), Vector { x: 170.0, y: 600.0 }, Vector { x: 620.0, y: 622.0 }] {
    point_in_lot(tab, grip)
    tab.pointer_down()
    point_in_lot(tab, Vector { x: 900.0, y: 800.0 })
    tab.pointer_up()
  }

  expect scene(tab) == start and tab.stored(:local, "shot") is none
  skip_a_run(tab)
  tab.click("Set up a shot")
  expect verdicts(tab).is_empty() and tab.count(css(".shot input, .handle")) == 11
}

test "a puzzle's result outlasts free play, but not the player's own shot" with test_tabs {
  tab = open_puzzle(:timber)
  skip_a_run(tab)
  expect tab.texts(css(".result h2")) == ["Not solved"]
  tab.click("Free play")
  expect tab.count(css(".result h2")) == 0
  tab.click("Try Timber")
  expect tab.texts(css(".result h2")) == ["Not solved"]
  for button in ["Set up a shot", "Try Timber"] {
    tab.click(button)
    expect tab.count(css(".result h2")) == 0
  }
}
