// The changes that a player can make to a design on the bench.
import random
import ./cone { Cone }
import ./design { Design, Reach, Spoke, spoke_count, spoke_direction }
import ./vector { Vector }

pub const knob_radius = 7.0

// A press this far from a part's edge still takes hold of it.
const grab_distance = 20.0

// A weight that's pushed against a wall can still shift by less than this, which doesn't show.
const least_move = 0.1

pub type Part = spoke(Spoke) | tip | weight

pub const parts: List<Part> = [:weight, :tip, :spoke(0), :spoke(1), :spoke(2), :spoke(3), :spoke(4)]

pub fn position(cone: Cone, part: Part) -> Vector {
  match part {
    :spoke(spoke) => cone.design.spoke_end(spoke)
    :tip => cone.design.tip()
    :weight => cone.weight
  }
}

pub fn radius(cone: Cone, part: Part) -> F64 {
  if part == :weight { cone.design.weight_radius() } else { knob_radius }
}

fn distance(cone: Cone, part: Part, point: Vector) -> F64 {
  (position(cone, part) - point).length() - radius(cone, part)
}

pub fn part_at(cone: Cone, point: Vector) -> Part? {
  nearest = try parts.min_by(part => distance(cone, part, point))
  if distance(cone, nearest, point) <= grab_distance { nearest } else { none }
}

// Moves a part as near to `goal` as it can go. If it stays where it is, so does the whole design,
// or a mere touch would move a knob's twin, or make a step that empties Redo.
pub fn moved(cone: Cone, part: Part, goal: Vector, is_mirrored: Bool) -> Design {
  start = position(cone, part)
  plan = placed(cone.design, part, goal, is_mirrored)
  is_aimed_at_start = plan == placed(cone.design, part, start, is_mirrored)
  if is_aimed_at_start or (position(Cone(plan), part) - start).length() < least_move {
    return cone.design
  }

  plan
}

// A knob only slides along its own spoke.
fn placed(take plan: Design, part: Part, goal: Vector, is_mirrored: Bool) -> Design {
  match part {
    :spoke(spoke) => {
      reach = goal.dot(spoke_direction(spoke)).round()
      bend(
        edit plan,
        spoke,
        reach.to_int_clamped(design.least_reach, design.most_reach),
        is_mirrored,
      )
    }
    :tip => plan.height = (-goal.y).round().to_int_clamped(design.least_height, design.most_height)
    :weight => {
      plan.weight_x = goal.x.round().to_int_clamped(-design.most_height, design.most_height)
      plan.weight_y = goal.y.round().to_int_clamped(-design.most_height, design.most_height)
    }
  }

  plan
}

fn bend(edit plan: Design, spoke: Spoke, reach: Reach, is_mirrored: Bool) {
  plan.reaches[spoke] = reach
  if is_mirrored { plan.reaches[spoke_count - 1 - spoke] = reach }
}

// A weight that's dragged close to the middle line snaps to it, or no hand could make a cone stand
// quite straight.
pub fn snapped(part: Part, goal: Vector) -> Vector {
  if part == :weight and goal.x.abs() < 3.0 { Vector { y: goal.y } } else { goal }
}

// A design from a seed. Its spokes stay fairly even and its weight low, so that it usually rocks.
pub fn surprise(seed: Int, is_mirrored: Bool) -> Design {
  var rng = random.new(u64(seed))
  var plan = Design {
    height: 110 + rng.below(91),
    grams: 80 + 10 * rng.below(23),
    weight_x: if is_mirrored { 0 } else { rng.below(41) - 20 },
    weight_y: rng.below(70) - 15,
  }

  smallest = design.least_reach + rng.below(24)
  for spoke in 0..spoke_count {
    bend(edit plan, spoke, smallest + rng.below(22), is_mirrored)
  }

  plan
}
