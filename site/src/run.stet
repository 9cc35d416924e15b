// One playing of a shot. It only ever moves on by one tick of a fixed length, and nothing can reach
// into it, so the shot and the designs alone decide how it ends.
import ./cast { Member }
import ./cone { Cone }
import ./dares { Dare, met_in_lot }
import ./layout { lay_out }
import ./lot { Lot }
import ./rocking { tick }
import ./shot { Shot, full_power }
import ./temper { is_lying }
import ./vector { Vector }
import ./verdict { Verdict, judge }

// Its lists are in the order of `Member.all`.
pub type Run {
  pub readonly shot: Shot,
  pub readonly cones: List<Cone>,
  pub readonly lot: Lot,
  start: Lot,
  was_ever_down: List<Bool>,
  // The dares that it has met so far.
  pub readonly dares: List<Dare> = [],
}

pub fn Run.new(shot: Shot, cones: [Cone]) -> Run {
  var lot = lay_out(shot, cones)
  lot.car.shove(Vector { x: 1.0 }.turned(shot.heading()), share: F64(shot.power) / F64(full_power))
  was_ever_down = lot.poses.map(it => is_lying(it.rocking.tilt))
  Run { shot, cones, lot, start: lot, was_ever_down }
}

pub fn Run.is_of(self, shot: Shot, cones: [Cone]) -> Bool {
  @shot == shot and @cones.map(it => it.design) == cones.map(it => it.design)
}

pub fn Run.is_over(self) -> Bool { @lot.is_still() }

pub fn Run.step(edit self) {
  if @is_over() { return }
  @lot.advance(@cones, tick)
  for i, pose in @lot.poses {
    if is_lying(pose.rocking.tilt) { @was_ever_down[i] = true }
  }

  for dare in @earned_in(@lot) {
    if not @dares.has(dare) { @dares.push(dare) }
  }
}

pub fn Run.skip_to_end(edit self) {
  while not @is_over() { @step() }
}

// The dares that a lot meets, apart from those that this run's set-up met already.
pub fn Run.earned_in(self, lot: Lot) -> List<Dare> {
  met_in_lot(lot).filter(it => not met_in_lot(@start).has(it))
}

pub fn Run.verdict(self, member: Member) -> Verdict {
  judge(
    is_lying(@start.pose(member).rocking.tilt),
    @was_ever_down[Int(member)],
    is_lying(@lot.pose(member).rocking.tilt),
  )
}
