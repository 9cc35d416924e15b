// What became of each cone in a finished run.
import ./cast { Member }
import ./run { Run }
import ./same_shot { Precedent }
import ./verdict { Verdict }

// `was` is the verdict of the run before, if that was of the same shot and has now changed.
pub data Fate { key member: Member, tilt: F64, verdict: Verdict, was: Verdict? }

// It keeps the run, and so the cones as they were then.
pub data Report { run: Run, fates: List<Fate> }

pub fn Report.new(run: Run, precedent: Precedent?) -> Report {
  var fates = Member.all.map(member => {
    Fate {
      member,
      tilt: run.lot.pose(member).rocking.tilt,
      verdict: run.verdict(member),
      was: none,
    }
  })

  if precedent is some(before) and before.is_same_shot(run) {
    for edit fate in fates {
      was = before.run.verdict(fate.member)
      if was != fate.verdict { fate.was = was }
    }
  }

  Report { run, fates }
}
