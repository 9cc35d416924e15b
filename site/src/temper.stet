// What a cone is like, in a word or two.
import ./cone { Cone }
import ./rocking { Rocking, tick }
import ./vector { wrapped }

pub const longest_sway = 10.0

pub table Temper | title: Str | story: Str {
  snappy         | "Snappy"   | "snaps upright"
  lazy           | "Lazy"     | "sways lazily"
  sturdy         | "Sturdy"   | "stands firm"
  leaning        | "Leaning"  | "likes to lean"
  sleepy         | "Sleepy"   | "prefers lying down"
}

pub fn is_upright(tilt: F64) -> Bool { tilt.abs().to_degrees() < 5.0 }
pub fn is_lying(tilt: F64) -> Bool { tilt.abs().to_degrees() > 65.0 }

// A cone is judged by the rest in which its center of weight is lowest.
pub fn temper(cone: Cone) -> Temper {
  rest = cone.lowest_rest()
  if is_lying(rest) { return :sleepy }
  if not is_upright(rest) { return :leaning }
  if foot_width(cone, rest) > 20.0 { return :sturdy }
  if sway_seconds(cone) < 1.6 { :snappy } else { :lazy }
}

// The slope is also how far the point of contact is to one side, so it jumps across a flat bottom.
fn foot_width(cone: Cone, tilt: F64) -> F64 {
  cone.lift(tilt + 0.02).slope - cone.lift(tilt - 0.02).slope
}

// Times one small sway from the lowest rest, there and back. It gives up at `longest_sway`.
pub fn sway_seconds(cone: Cone) -> F64 {
  rest = cone.lowest_rest()
  var push = 0.2
  for mark in cone.marks {
    if mark.kind == :unstable { push = min(push, wrapped(mark.tilt - rest).abs() / 2.0) }
  }

  start = rest + push
  var rocking = Rocking { tilt: start }, seconds = 0.0, is_returning = false
  while seconds < longest_sway {
    // Easing a cone to its mark would cut the laziest sways short.
    rocking.roll(cone, tick, can_settle: false)
    if is_returning and rocking.spin <= 0.0 { break }

    // A cone that has no spin before it's halfway down hasn't turned back. It's just very slow.
    has_fallen = wrapped(rocking.tilt - start).abs() > push / 2.0
    if has_fallen and rocking.spin >= 0.0 { is_returning = true }
    seconds += tick
  }

  min(seconds, longest_sway)
}
