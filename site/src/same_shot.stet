// Is it the same shot? The page asks that in two ways, and the whole of both answers is here.
//
// - `would_repeat` asks whether Go would now play a run over again, so the designs count. If it
//   wouldn't, the run is called off, and its result is labeled "before your latest change".
// - `Precedent.is_same_shot` asks whether the player has left the shot alone between two runs. The
//   designs don't count, since it's there to make what a new design has changed stand out.
//
// Places, aim and power just have to be equal. Picks don't, because pressing the rest that a cone
// starts on anyway is saved as its pick, but changes nothing that the player can see.
import ./cone { Cone }
import ./run { Run }
import ./shot { Eighths, Shot, Stand, eighths }

// With the same designs, all that matters of a pick is the rest that it starts its cone on.
pub fn would_repeat(run: Run, shot: Shot, cones: [Cone]) -> Bool {
  run.cones.map(it => it.design) == cones.map(it => it.design)
    and with_starts_as_picks(run.shot, cones) == with_starts_as_picks(shot, cones)
}

fn with_starts_as_picks(take shot: Shot, cones: [Cone]) -> Shot {
  for i, edit stand in shot.stands { stand.rest = eighths(stand.starting_tilt(cones[i])) }

  shot
}

// A finished run, for the next to be compared with. Reshaping moves a cone's rests, so here it's no
// use to compare where the cones start, and the picks themselves have to be followed.
pub type Precedent {
  pub readonly run: Run,
  // Each cone's pick in the run, or the latest since that only pressed the rest that it started on.
  carried_picks: List<Eighths?>,
  // The player's own shot as it was last saved, from which to tell what each save has changed.
  last_saved: Shot,
}

pub fn Precedent.new(run: Run, saved: Shot) -> Precedent {
  Precedent { run, carried_picks: run.shot.stands.map(it => it.rest), last_saved: saved }
}

// A press of the rest that a cone starts on has to be noted as it's saved. It can't be worked out
// later, since the cone may have that rest in neither this run nor the next.
pub fn Precedent.note_save(edit self, saved: Shot, cones: [Cone]) {
  for i, before in @last_saved.stands {
    pick = saved.stands[i].rest
    is_where_it_started = pick == eighths(before.starting_tilt(cones[i]))

    // If another rest had been picked, pressing that again doesn't undo the change.
    if is_where_it_started and @is_same_pick(i, before, cones[i]) { @carried_picks[i] = pick }
  }

  @last_saved = saved
}

pub fn Precedent.is_same_shot(self, next: Run) -> Bool {
  var shot = next.shot
  for i, edit stand in shot.stands {
    if @is_same_pick(i, stand, next.cones[i]) { stand.rest = @run.shot.stands[i].rest }
  }

  shot == @run.shot
}

// Whether a cone's pick counts as the one that it had in the run. Any of three reasons will do.
fn Precedent.is_same_pick(self, i: Int, stand: Stand, cone: Cone) -> Bool {
  (stand_then, cone_then) = (@run.shot.stands[i], @run.cones[i])

  // The player has pressed nothing since, or only the rest that the cone was starting on.
  is_untouched = stand.rest == @carried_picks[i]

  // The player has tried another rest, and gone back to the one that the cone started the run on.
  is_back_to_start = stand.pick_or_lowest(cone_then) == eighths(stand_then.starting_tilt(cone_then))

  // The player has gone back to what the run's shot asks of the cone as it is now. That's the same
  // pick, or its lowest rest where one of the two shots has no pick.
  is_back_to_pick = stand.pick_or_lowest(cone) == stand_then.pick_or_lowest(cone)

  is_untouched or is_back_to_start or is_back_to_pick
}
