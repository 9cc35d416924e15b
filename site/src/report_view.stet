// Each cone on its last rest, with its verdict.
import icons { Drawing, Icon }
import ./cone { Cone }
import ./cone_view { Portrait }
import ./posture { angle_name }
import ./report { Fate, Report }
import ./result
import ./same_shot { would_repeat }
import ./setup
import ./verdict { Verdict }
import ./workshop

// It's there even while it's empty, so that a screen reader hears it fill.
pub view ReportView() {
  <div class="result" role="status" aria-label="Result">
    if result.report is some(report) {
      <h2>"{headline(report)} " <small class="muted">{remark(report)}</small></h2>
      <ul>
        for fate in report.fates {
          <FateCard fate={fate} cone={report.run.cones[Int(fate.member)]}/>
        }
      </ul>
    }
  </div>
}

fn headline(report: Report) -> Str {
  puzzle = setup.puzzle else return "What happened"
  if puzzle.is_won_by(report.run) { "Solved!" } else { "Not solved" }
}

fn remark(report: Report) -> Str {
  is_current = would_repeat(report.run, setup.shot, workshop.cones)
  if is_current { "" } else { "before your latest change" }
}

table emblem(verdict: Verdict) -> Drawing {
  :stayed_up    => icons.traffic_cone
  :got_back_up  => icons.arrow_big_up
  :knocked_down => icons.arrow_big_down
  :still_down   => icons.moon
}

view FateCard(fate: Fate, cone: Cone) {
  <li data-verdict={fate.verdict.name} class.changed={fate.was is not none}>
    <span class="emblem"><Icon name={emblem(fate.verdict)}/></span>
    <Portrait cone={cone} color={fate.member.color} tilt={fate.tilt}/>
    <b>{fate.member.title}</b>
    <span class="verdict">{fate.verdict.title}</span>
    <small class="rest">{angle_name(fate.tilt)}</small>
    if fate.was is some(was) { <strong>"Was “{was.title}”"</strong> }
    if setup.puzzle?.wish_for(fate.member) is some(wish) {
      <PartInGoal wish={wish} is_done={fate.verdict == wish}/>
    }
  </li>
}

view PartInGoal(wish: Verdict, is_done: Bool) {
  <p class="part" class.done={is_done}>
    <Icon name={if is_done { icons.check } else { icons.x }}/>
    if is_done { "Did its part" } else { "Didn’t do its part: it {wish.as_goal}" }
  </p>
}
