// The result of a finished run.
import ./cast { Member }
import ./run { Run }
import ./verdict { Verdict }

// `was` is the verdict of the run before, if that was of the same shot and has now changed.
pub data Fate { key member: Member, tilt: F64, verdict: Verdict, was: Verdict? }

// It keeps the run, and so the cones as they were then.
pub data Report { run: Run, fates: List<Fate> }

pub fn Report.new(run: Run, previous: Report?) -> Report {
  var fates = Member.all.map(member => {
    Fate {
      member,
      tilt: run.lot.pose(member).rocking.tilt,
      verdict: run.verdict(member),
      was: none,
    }
  })

  if previous is some(before) and is_same_shot(before.run, run) {
    for i, edit fate in fates {
      if before.fates[i].verdict != fate.verdict { fate.was = before.fates[i].verdict }
    }
  }

  Report { run, fates }
}

// Picking the rest that a cone was starting on anyway doesn't make another shot.
fn is_same_shot(one: Run, other: Run) -> Bool {
  one.shot.with_rests_picked(one.cones) == other.shot.with_rests_picked(one.cones)
    or one.shot.with_rests_picked(other.cones) == other.shot.with_rests_picked(other.cones)
}
