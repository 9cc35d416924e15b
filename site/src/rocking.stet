// How a cone rolls on level ground.
import ./cone { Cone, Lift, step_radians }
import ./vector { wrapped }

// In millimeters a second squared. It's about half the real thing, which gives time to watch.
pub const gravity = 4500.0

// The longest step of time, in seconds, for which the motion stays accurate.
pub const tick = 1.0 / 240.0

const drag = 1.1
const fastest_spin = 18.0

// A cone that's almost as even as a wheel would take many minutes to find its mark. So where the
// slope is too gentle to roll it this fast, in radians a second, it's eased downhill.
const creep = 0.04

// The tilt is in radians, and the spin in radians a second. Both are positive to the right.
pub data Rocking { tilt: F64 = 0.0, spin: F64 = 0.0, is_at_rest: Bool = false }
pub Rocking is Ordered

pub fn Rocking.set_spin(edit self, spin: F64) {
  @spin = spin.clamp(-fastest_spin, fastest_spin)
  @is_at_rest = false
}

// How hard the cone is to turn about the point that touches the ground, for each unit of mass.
pub fn inertia(cone: Cone, lift: Lift) -> F64 {
  cone.gyration + lift.height * lift.height + lift.slope * lift.slope
}

fn Rocking.energy(self, cone: Cone) -> F64 {
  lift = cone.lift(@tilt, spin: @spin)
  gravity * lift.height + inertia(cone, lift) * @spin * @spin / 2.0
}

pub spec fn is_resting_mark(cone: Cone, tilt: F64) -> Bool {
  any mark in cone.marks { mark.kind == :stable and identical(mark.tilt, tilt) }
}

// Without `can_settle`, only gravity and drag move the cone. It's neither eased nor stopped.
pub fn Rocking.roll(edit self, cone: Cone, seconds: F64, can_settle: Bool = true) {
  // A cone only comes to rest on a resting mark, and then it stays there.
  claim if @is_at_rest and not old @is_at_rest { @spin == 0.0 and is_resting_mark(cone, @tilt) }
  claim if old @is_at_rest { identical(self, old self) }

  if @is_at_rest { return }
  before = cone.lift(@tilt, spin: @spin)
  pull = -gravity * before.slope / inertia(cone, before)
  spin = (@spin + pull * seconds) * (1.0 - drag * seconds)
  is_creeping = can_settle and pull.abs() < creep * drag and spin.abs() < creep
  is_stopping = is_creeping or (can_settle and spin * @spin <= 0.0)
  if is_stopping and rest_beside(cone, @tilt) is some(rest) {
    self = Rocking { tilt: rest, is_at_rest: true }
    return
  }

  easing = if is_creeping { creep * cone.downhill(@tilt) } else { 0.0 }
  tilt = wrapped(@tilt + (spin + easing) * seconds)
  after = cone.lift(tilt, spin: spin)
  spare_energy = @energy(cone) - gravity * after.height
  if spare_energy < 0.0 {
    @spin = 0.0
    return
  }

  // Angular momentum is kept about each new point of contact. On a smooth curve that loses nothing,
  // and when a flat side slaps the ground it loses a lot.
  kept = cone.gyration + before.height * after.height + before.slope * after.slope

  // A step across a corner could otherwise gain a little energy, and keep a cone rattling for ever.
  limit = (2.0 * spare_energy / inertia(cone, after)).sqrt()
  @spin = (spin * max(kept, 0.0) / inertia(cone, after)).clamp(-limit, limit)
  @tilt = tilt
}

// A swing that turns back this close to a resting mark is too small to see.
fn rest_beside(cone: Cone, tilt: F64) -> F64? {
  claim if result is some(rest) { is_resting_mark(cone, rest) }

  mark = try cone.marks.first_where(it => {
    it.kind == :stable and wrapped(it.tilt - tilt).abs() < step_radians
  })

  mark.tilt
}
