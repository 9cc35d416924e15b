// What a cone is like, in a word or two.
import math { tau }
import ./cone { Cone }
import ./design { Design }
import ./posture { is_down, is_upright }
import ./rocking { Rocking, tick }
import ./vector { wrapped }

pub const longest_sway = 10.0

pub table Temper | title: Str | story: Str {
  snappy         | "Snappy"   | "snaps upright"
  lazy           | "Lazy"     | "sways lazily"
  sturdy         | "Sturdy"   | "stands firm"
  leaning        | "Leaning"  | "likes to lean"
  sleepy         | "Sleepy"   | "prefers lying down"
}

// A cone and its mirror image are rounded differently, which a corner can turn into a different
// time. So the same one of the two stands in for both.
fn stand_in(cone: Cone) -> Cone {
  image = cone.design.mirrored()
  if image < cone.design { Cone(image) } else { cone }
}

pub fn temper(cone: Cone) -> Temper { temper_at_lowest_rest(stand_in(cone)) }
pub fn sway_seconds(cone: Cone) -> F64 { quicker_sway(stand_in(cone)) }

pub proof fn mirror_images_are_alike(design: Design, image: Design) {
  require every i in 0..5 { image.reaches[i] == design.reaches[4 - i] }
  require image.weight_x == -design.weight_x and image.weight_y == design.weight_y
  require image.height == design.height and image.grams == design.grams
  claim identical(sway_seconds(Cone(image)), sway_seconds(Cone(design)))
  claim temper(Cone(image)) == temper(Cone(design))
}

fn temper_at_lowest_rest(cone: Cone) -> Temper {
  rest = cone.lowest_rest()
  if is_down(rest) { return :sleepy }
  if not is_upright(rest) { return :leaning }
  if foot_width(cone, rest) > 20.0 { return :sturdy }
  if quicker_sway(cone) < 1.6 { :snappy } else { :lazy }
}

// The slope is also how far the point of contact is to one side, so it jumps across a flat bottom.
fn foot_width(cone: Cone, tilt: F64) -> F64 {
  cone.lift(tilt + 0.02).slope - cone.lift(tilt - 0.02).slope
}

// The time of a small sway from the lowest rest. Of a push to each side, it's the quicker that
// stays in that rest. It gives up at `longest_sway`.
fn quicker_sway(cone: Cone) -> F64 {
  rest = cone.lowest_rest()
  push = min(0.2, min(room(cone, rest, -1.0), room(cone, rest, 1.0)) / 2.0)

  // The push that starts lower can't get over either tipping point.
  [-1.0, 1.0].filter_map(side => time_sway(cone, rest, push, side)).min()
    else panic("one of the two pushes stays in the rest")
}

// How far a cone can tilt from a rest before it meets a tipping point. The side is 1 for the right.
fn room(cone: Cone, rest: F64, side: F64) -> F64 {
  var nearest = tau
  for mark in cone.marks {
    if mark.kind == :unstable {
      nearest = min(nearest, ((mark.tilt - rest) * side).floor_mod(tau))
    }
  }

  nearest
}

// Times one sway, there and back. It's none if the cone swings past the tipping point opposite.
fn time_sway(cone: Cone, rest: F64, push: F64, side: F64) -> F64? {
  longest_swing = push + room(cone, rest, -side)
  var rocking = Rocking { tilt: rest + push * side }
  var swing = 0.0, seconds = 0.0, is_returning = false
  while seconds < longest_sway {
    before = rocking.tilt

    // Easing a cone to its mark would cut the laziest sways short.
    rocking.roll(cone, tick, can_settle: false)
    swing += wrapped(before - rocking.tilt) * side
    if swing > longest_swing { return none }
    if is_returning and rocking.spin * side <= 0.0 { break }

    // A cone that has no spin before it's halfway down hasn't turned back. It's just very slow.
    if swing > push / 2.0 and rocking.spin * side >= 0.0 { is_returning = true }
    seconds += tick
  }

  min(seconds, longest_sway)
}
