// The result of the last finished run.
import ./report { Report }
import ./run { Run }
import ./same_shot { Precedent }
import ./setup
import ./workshop

// It's none once the result has been cleared.
pub var report: Report? = none

// This outlasts the report, so that the next finished run can be compared with it.
var precedent: Precedent? = none

pub fn show(run: Run) {
  @report = Report(run, @precedent)
  @precedent = Precedent(run, setup.own_shot)
}

pub fn clear() { @report = none }

// It watches the saved shot and not the presses, since those may be in another tab.
task tell_precedent_of_saves {
  restart on setup.own_shot

  if edit @precedent is some(precedent) { precedent.note_save(setup.own_shot, workshop.cones) }
}
