// One playing of a shot. It only ever moves on by one tick of a fixed length, and nothing can reach
// into it, so the shot and the designs alone decide how it ends.
import ./cast { Member }
import ./cone { Cone }
import ./dares { Dare, met_in_lot }
import ./layout { are_on_marks, lay_out }
import ./lot { Lot }
import ./posture
import ./rocking { tick }
import ./shot { Shot, full_power }
import ./vector { Vector }
import ./verdict { Verdict, verdict_of }

// Its lists are in the order of `Member.all`.
pub type Run {
  pub readonly shot: Shot,
  pub readonly cones: List<Cone>,
  pub readonly lot: Lot,
  start: Lot,
  was_ever_down: List<Bool>,
  // The dares that it has met so far.
  pub readonly dares: List<Dare> = [],
}
  claim @lot.poses.size == 8 and @start.poses.size == 8 and @was_ever_down.size == 8
  // No moment at which a cone is down goes unnoticed.
  claim every i in 0..8 {
    if is_down(@start, i) or is_down(@lot, i) { @was_ever_down[i] }
  }

// The claims' own word for it, which checks `posture.is_down` and so mustn't call that.
spec fn is_down(lot: Lot, i: Int) -> Bool { lot.poses[i].rocking.tilt.abs().to_degrees() > 65.0 }

pub fn Run.new(shot: Shot, cones: [Cone]) -> Run {
  require cones.size == 8
  claim are_on_marks(result.lot.poses, cones) and identical(result.start, result.lot)
  claim identical(result.cones[..], cones)
  claim every i in 0..8 { result.was_ever_down[i] == is_down(result.start, i) }

  var lot = lay_out(shot, cones)
  lot.car.shove(Vector { x: 1.0 }.turned(shot.heading()), share: F64(shot.power) / F64(full_power))
  was_ever_down = lot.poses.map(it => posture.is_down(it.rocking.tilt))
  Run { shot, cones, lot, start: lot, was_ever_down }
}

pub fn Run.is_over(self) -> Bool { @lot.is_still() }

spec fn one_tick_later(lot: Lot, cones: [Cone]) -> Lot {
  var later = lot
  later.advance(cones, tick)
  later
}

pub fn Run.step(edit self) {
  // A longer step could pass over a moment at which a cone is down.
  claim if not old @is_over() { identical(@lot, one_tick_later(old @lot, old @cones)) }
  claim identical(@start, old @start) and identical(@cones, old @cones)
  claim every i in 0..8 {
    @was_ever_down[i] == ((old @was_ever_down)[i] or is_down(@lot, i))
  }

  if @is_over() { return }
  @lot.advance(@cones, tick)
  for i, pose in @lot.poses {
    if posture.is_down(pose.rocking.tilt) { @was_ever_down[i] = true }
  }

  for dare in @earned_in(@lot) {
    if not @dares.has(dare) { @dares.push(dare) }
  }
}

pub fn Run.skip_to_end(edit self) {
  while not @is_over() { @step() }
}

// The dares that a lot meets, apart from those that this run's set-up met already.
pub fn Run.earned_in(self, lot: Lot) -> List<Dare> {
  met_in_lot(lot).filter(it => not met_in_lot(@start).has(it))
}

pub fn Run.verdict(self, member: Member) -> Verdict {
  spec i = Int(member)
  claim (result == :stayed_up) == not @was_ever_down[i]
  claim (result == :got_back_up) == (@was_ever_down[i] and not is_down(@lot, i))
  claim (result == :knocked_down) == (is_down(@lot, i) and not is_down(@start, i))
  claim (result == :still_down) == (is_down(@lot, i) and is_down(@start, i))

  verdict_of(
    posture.is_down(@start.pose(member).rocking.tilt),
    @was_ever_down[Int(member)],
    posture.is_down(@lot.pose(member).rocking.tilt),
  )
}
