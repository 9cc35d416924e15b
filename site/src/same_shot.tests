import test_tabs { BrowserTab, css, open_tab, wait }
import ./cast { Member, first_design }
import ./design { Design }
import ./helpers/openers { open_five_back }
import ./helpers/readers { is_labeled, standing_out, tilt, verdicts }
import ./helpers/samples { cones_with, first_cones, played, steadier_dozy }
import ./helpers/steps { save_design, skip_a_run }
import ./report { Report }

// From one of these to another, rests come, go and shift, and the lowest changes.
table Shape | design: Design {
  snappy    | Design {}
  dozy      | Design { weight_y: 9 }
  floppy    | Design { weight_y: -55 }
  leaning   | Design { weight_x: 11, weight_y: 37 }
  lopsided  | Design { weight_x: -6, weight_y: 0 }
  light     | Design { grams: 20 }
}

table Subject | member: Member {
  pip         | Member.pip
  dozy        | Member.dozy
}

data Step { subject: Subject, shape: Shape, is_pressed: Bool }
type Steps = List<Step> where it.size <= 6

fn press_picked_rest(tab: BrowserTab, member: Member) {
  tab.click(member.title)
  tab.click(css(".rests [aria-pressed=true]"))
}

fn work(tab: BrowserTab, steps: [Step]) {
  for step in steps {
    save_design(tab, step.subject.member, step.shape.design)
    if step.is_pressed { press_picked_rest(tab, step.subject.member) }
  }
}

// The car hits nothing in this shot.
fn open_gentle_shot() -> BrowserTab {
  tab = open_five_back()
  tab.type("Power", "1")
  tab
}

// Changes Brick's verdict, which then stands out only if it's the same shot.
fn counts_as_same_shot(tab: BrowserTab) -> Bool {
  save_design(tab, :brick, Shape.floppy.design)
  skip_a_run(tab)
  tab.texts(css(".changed b")).has("Brick")
}

fn take_steps(edit shot: Shot, edit cones: List<Cone>, edit precedent: Precedent?, steps: [Step]) {
  for step in steps {
    i = Int(step.subject.member)
    cones[i] = Cone(step.shape.design)
    if not step.is_pressed { continue }
    shot.stands[i].rest = eighths(shot.stands[i].starting_tilt(cones[i]))
    if edit precedent is some(last) { last.note_save(shot, cones) }
  }
}

test "pressing the rest that a cone starts on never makes a new shot, among any reshaping" (
  before: Steps,
  pressed: Subject,
  after: Steps,
) {
  set_time_limit(120s)
  var shot = Shot { ..Shot.first(), power: 1 }, cones = first_cones, precedent: Precedent? = none
  take_steps(edit shot, edit cones, edit precedent, before)
  first = played(shot, cones)
  precedent = Precedent(first, shot)

  var same = copy shot
  i = Int(pressed.member)
  same.stands[i].rest = eighths(same.stands[i].starting_tilt(cones[i]))
  expect would_repeat(first, same, cones)

  take_steps(edit shot, edit cones, edit precedent, after)
  cones[Int(Member.brick)] = Cone(Shape.floppy.design)
  expect Report(played(shot, cones), precedent).fates[Int(Member.brick)].was == :stayed_up
}

// The first case is only `is_back_to_start`, and the second is only `is_back_to_pick`.
test "going back to a rest after trying another leaves the same shot" {
  tilly = first_design(:tilly)
  (as_it_ran, as_it_is, first_pick) = each<(Design, Design, Eighths?)>(
    // Back to 18.75°, where the lighter Tilly started though 18.25° had been picked.
    (Design { ..tilly, grams: 200 }, tilly, 146),
    // Back to 18.75°, which is the lowest rest of the lighter Tilly, when none had been picked.
    (tilly, Design { ..tilly, grams: 200 }, none),
  )
  var shot = Shot { ..Shot.first(), power: 1 }
  i = Int(Member.tilly)
  shot.stands[i].rest = first_pick
  var precedent = Precedent(played(shot, cones_with(:tilly, as_it_ran)), shot)
  cones = cones_with(:tilly, as_it_is)
  for (pick, is_same) in [(880, false), (150, true)] {
    shot.stands[i].rest = pick
    precedent.note_save(shot, cones)
    expect precedent.is_same_shot(played(shot, cones)) == is_same
  }
}

test "in the page, presses among reshapings of one cone or two make no new shot" with test_tabs {
  set_time_limit(120s)
  tab = open_gentle_shot()
  skip_a_run(tab)
  work(tab, [
    Step { subject: :pip, shape: each(Shape.dozy, :leaning, :floppy), is_pressed: true },
    Step { subject: each(Subject.pip, :dozy), shape: :lopsided, is_pressed: true },
    Step { subject: :pip, shape: :light, is_pressed: false },
  ])
  expect counts_as_same_shot(tab)
}

test "pressing a rest that only came between two runs makes no new shot" with test_tabs {
  tab = open_gentle_shot()
  presser = if each(true, false) { tab } else { open_tab("/") }
  presser.click("Set up a shot")
  skip_a_run(tab)
  save_design(tab, :dozy, Shape.floppy.design)
  press_picked_rest(presser, :dozy)
  wait(100ms)
  save_design(tab, :dozy, Shape.dozy.design)
  expect counts_as_same_shot(tab)
}

test "picking another rest makes a new shot, even if a run's cone lacks it" with test_tabs {
  tab = open_gentle_shot()
  (first, second) = each((Shape.snappy, Shape.dozy), (:dozy, :snappy), (:dozy, :dozy))
  save_design(tab, :pip, first.design)
  skip_a_run(tab)
  save_design(tab, :pip, Shape.dozy.design)
  tab.click("Set up a shot")
  tab.click(css(".rests li:first-child button"))
  if each(true, false) { press_picked_rest(tab, :pip) }
  save_design(tab, :pip, second.design)
  expect is_labeled(tab)
  expect not counts_as_same_shot(tab)
}

test "pressing the picked rest in another tab doesn't disturb a run" with test_tabs {
  tab = open_five_back()
  tab.set_frame_rate(20)
  tab.click("Go")
  other = open_tab("/")
  other.click("Set up a shot")
  other.click("Upright")
  other.close()
  wait(100ms)
  tab.click("Skip")
  expect tab.is_visible("What happened") and not is_labeled(tab)
}

test "picking the rest that a cone started on anyway is still the same shot" with test_tabs {
  tab = open_five_back()
  skip_a_run(tab)
  tab.click("Set up again")
  tab.click("Dozy")
  tab.click("107.25° left")
  tab.click("Upright")
  save_design(tab, :dozy, steadier_dozy)
  skip_a_run(tab)
  expect tab.texts(css(".changed b")) == ["Dozy"]
}

test "pressing the rest that's already picked doesn't label the result, but another rest does"
    with test_tabs {
  tab = open_five_back()
  tab.click("Start over")
  skip_a_run(tab)
  tab.click("Set up again")
  tab.click("Upright")
  expect not is_labeled(tab)
  tab.click("Flop")
  tab.click("107° left")
  expect is_labeled(tab)
}

test "pressing the rest that a reshaped cone starts on doesn't stop a verdict from standing out"
    with test_tabs {
  tab = open_five_back()
  tab.click("Tilly")
  tab.click("18.25° right")
  tab.type("Heaviness", "200")
  expect tab.texts(css(".rests [aria-pressed=true]")) == ["18.75° right"]
  skip_a_run(tab)
  expect verdicts(tab)[1] == "Knocked down"
  tab.click("Set up again")
  tab.click("18.75° right")
  expect not is_labeled(tab)
  tab.click("Dozy")
  for _ in 0..4 { tab.press_in("Weight", "shift+down") }
  skip_a_run(tab)
  expect verdicts(tab)[1] == "Got back up" and standing_out(tab) == ["Dozy", "Was “Knocked down”"]
}

test "a press on the rest that's already picked is the pick when the cone is next reshaped"
    with test_tabs {
  tab = open_five_back()
  tab.click("Flop")
  is_pressed = each(true, false)
  if is_pressed { tab.click("107° right") }
  tab.type("Heaviness", "110")
  expect (tilt(tab, "flop") > 0.0) == is_pressed
}

test "a move or a power that's changed back leaves the same shot" with test_tabs {
  tab = open_five_back()
  skip_a_run(tab)
  tab.click("Set up again")
  tab.press_in("Move Dot", "right")
  expect is_labeled(tab)
  tab.press_in("Move Dot", "left")
  expect not is_labeled(tab)
  tab.type("Power", "9")
  expect is_labeled(tab)
  tab.type("Power", "10")
  expect not is_labeled(tab)

  tab.click("Dozy")
  for _ in 0..4 { tab.press_in("Weight", "shift+down") }
  skip_a_run(tab)
  expect verdicts(tab)[1] == "Got back up" and standing_out(tab) == ["Dozy", "Was “Knocked down”"]
}
