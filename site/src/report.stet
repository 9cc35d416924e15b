// The result of a finished run.
import ./cast { Member }
import ./cone { Cone }
import ./run { Run }
import ./shot { Eighths, Shot, Stand }
import ./verdict { Verdict }

// `was` is the verdict of the run before, if that was of the same shot and has now changed.
pub data Fate { key member: Member, tilt: F64, verdict: Verdict, was: Verdict? }

// It keeps the run, and so the cones as they were then. `picks` has each cone's pick in the run, or
// the rest that has been pressed since while the cone already started on it.
pub data Report { run: Run, fates: List<Fate>, picks: List<Eighths?> }

pub fn Report.new(run: Run, previous: Report?) -> Report {
  var fates = Member.all.map(member => {
    Fate {
      member,
      tilt: run.lot.pose(member).rocking.tilt,
      verdict: run.verdict(member),
      was: none,
    }
  })

  if previous is some(before) and before.is_same_shot(run) {
    for i, edit fate in fates {
      if before.fates[i].verdict != fate.verdict { fate.was = before.fates[i].verdict }
    }
  }

  Report { run, fates, picks: run.shot.stands.map(it => it.rest) }
}

// Notes each press of a rest that its cone already started on. That can't be worked out later,
// since the cone may have that rest in neither this run nor the next.
pub fn Report.follow_picks(edit self, before: Shot, after: Shot, cones: [Cone]) {
  for i, stand in before.stands {
    pick = after.stands[i].rest
    if pick == stand.starting_rest(cones[i]) and @is_same_pick(i, stand, cones[i]) {
      @picks[i] = pick
    }
  }
}

// Picking the rest that a cone was starting on anyway doesn't make another shot.
fn Report.is_same_pick(self, i: Int, stand: Stand, cone: Cone) -> Bool {
  (stand_then, cone_then) = (@run.shot.stands[i], @run.cones[i])
  stand.rest == @picks[i]
    or stand.wished_rest(cone_then) == stand_then.starting_rest(cone_then)
    or stand.wished_rest(cone) == stand_then.wished_rest(cone)
}

fn Report.is_same_shot(self, run: Run) -> Bool {
  var shot = run.shot
  for i, edit stand in shot.stands {
    if @is_same_pick(i, stand, run.cones[i]) { stand.rest = @run.shot.stands[i].rest }
  }

  shot == @run.shot
}
