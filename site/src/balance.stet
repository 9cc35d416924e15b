// Where a shape can balance, worked out from how high its center of weight is at each tilt.
// The heights are whole numbers, so no rounding can get between the claims and the code.

// A tilt is counted in steps of a quarter of a degree, clockwise from upright. A slope that's half
// a degree long then has two steps on it, and can't be overlooked.
pub const steps_in_turn = 1440

pub type Heights = List<Int> where it.size == steps_in_turn

pub type Kind = stable | unstable

// The center of weight is level from step `first` to step `last`, which are nearly always the same
// step. `first` is negative if that stretch begins to the left of upright and ends to the right.
pub data Balance { kind: Kind, first: Int, last: Int }
  where 0 <= last < steps_in_turn and last - steps_in_turn < first <= last

// Level ground that's at most half a degree wide only means that the point lies in its middle. Any
// more is a stretch along which the shape rolls freely, and its balance points aren't separate.
pub fn Balance.is_separate(self) -> Bool {
  claim result == ((@last - @first) * 360 * 2 <= steps_in_turn)

  @last - @first <= 2
}

// How far the point's middle is from upright, in half steps. It's negative on the left.
pub fn Balance.middle(self) -> Int {
  claim -steps_in_turn <= result < steps_in_turn
  claim (result - @first - @last) % (2 * steps_in_turn) == 0

  if @is_on_left() { @first + @last - 2 * steps_in_turn } else { @first + @last }
}

fn Balance.is_on_left(self) -> Bool { @first + @last >= steps_in_turn }

fn height(heights: Heights, step: Int) -> Int { heights[step.floor_mod(steps_in_turn)] }

spec fn is_level(heights: Heights, first: Int, last: Int) -> Bool {
  every step in first..=last { height(heights, step) == height(heights, last) }
}

// Tilting away from the point, in either direction, raises the center of weight.
spec fn is_valley(heights: Heights, point: Balance) -> Bool {
  is_level(heights, point.first, point.last)
    and height(heights, point.first - 1) > height(heights, point.first)
    and height(heights, point.last + 1) > height(heights, point.last)
}

// Tilting away from the point, in either direction, lowers the center of weight.
spec fn is_hilltop(heights: Heights, point: Balance) -> Bool {
  is_level(heights, point.first, point.last)
    and height(heights, point.first - 1) < height(heights, point.first)
    and height(heights, point.last + 1) < height(heights, point.last)
}

pub spec fn is_true_point(heights: Heights, point: Balance) -> Bool {
  if point.kind == :stable { is_valley(heights, point) } else { is_hilltop(heights, point) }
}

// Whether `points` has every valley and hilltop that ends before the step `end`.
spec fn misses_none(heights: Heights, points: [Balance], end: Int) -> Bool {
  every point: Balance {
    if point.last < end and is_true_point(heights, point) { points.has(point) }
  }
}

// Each point comes after those before it, and they all fit in one turn.
spec fn are_in_order(points: [Balance]) -> Bool {
  every later in 0..points.size {
    every earlier in 0..later {
      points[earlier].last < points[later].first
        and points[later].last - steps_in_turn < points[earlier].first
    }
  }
}

// The heights all the way round, and the balance points among them.
pub type Landscape { pub readonly heights: Heights, pub readonly points: List<Balance> }
  // The points are the valleys and the hilltops, in order round the rim.
  claim every point in @points { is_true_point(@heights, point) }
  claim misses_none(@heights, @points, steps_in_turn)
  claim are_in_order(@points)
  // Stable and unstable points alternate, from the last back to the first too.
  claim every i in 1..@points.size { @points[i - 1].kind != @points[i].kind }
  claim if @points.size > 0 { @points[@points.size - 1].kind != @points[0].kind }
  // They're equal in number.
  claim @points.count(it => it.kind == :stable) == @points.count(it => it.kind == :unstable)

pub fn Landscape.new(take heights: Heights) -> Landscape {
  claim result.heights == heights

  // The walk starts at upright, so it has to know which way the last slope before that ran.
  slope = last_slope(heights) else return Landscape { heights, points: [] }
  var was_rising = height(heights, slope + 1) > height(heights, slope)
  var first = slope + 1 - steps_in_turn
  var points = List<Balance>()
  spec began_rising = was_rising
  for step in 0..steps_in_turn {
    // The ground has been level since `first`, where the latest slope ended.
    invariant slope - steps_in_turn < first <= step and is_level(heights, first, step)
    invariant if step > slope { first == slope + 1 }
    invariant height(heights, first - 1) != height(heights, first)
    invariant was_rising == (height(heights, first - 1) < height(heights, first))

    // The points so far are right.
    invariant every point in points { is_true_point(heights, point) and point.last < first }
    invariant misses_none(heights, points, step)

    // They're in order, and none begins before the slope that ends the turn.
    invariant are_in_order(points)
    invariant every point in points { point.first > slope - steps_in_turn }

    // Each point turned the slope round.
    invariant every i in 1..points.size { points[i - 1].kind != points[i].kind }
    invariant if points.is_empty() {
      was_rising == began_rising
    } else {
      (points[0].kind == :stable) != began_rising
        and (points[points.size - 1].kind == :stable) == was_rising
    }

    invariant points.count(it => it.kind == :stable) - points.count(it => it.kind == :unstable)
      == (if was_rising { 1 } else { 0 }) - (if began_rising { 1 } else { 0 })

    (here, next) = (height(heights, step), height(heights, step + 1))
    if next == here { continue }

    prove every point: Balance {
      if point.last == step and is_true_point(heights, point) { point.first == first }
    } by {
      begins_with_level_ground(heights, point, first)
    }

    is_rising = next > here
    if is_rising != was_rising {
      points.push(Balance { kind: if is_rising { :stable } else { :unstable }, first, last: step })
    }

    was_rising = is_rising
    first = step + 1
  }

  Landscape { heights, points }
}

proof fn begins_with_level_ground(heights: Heights, point: Balance, first: Int) {
  require -steps_in_turn < first <= point.last
  require is_true_point(heights, point) and is_level(heights, first, point.last)
  require height(heights, first - 1) != height(heights, first)
  claim point.first == first

  if point.first < first { is_level_at(heights, point.first, point.last, first - 1) }
  if point.first > first { is_level_at(heights, first, point.last, point.first - 1) }
}

proof fn is_level_at(heights: Heights, first: Int, last: Int, step: Int) {
  require is_level(heights, first, last) and first <= step <= last
  claim height(heights, step) == height(heights, last)
}

// The last step of the turn after which the height changes. A wheel has none.
fn last_slope(heights: Heights) -> Int? {
  claim if result is some(slope) {
    0 <= slope < steps_in_turn
      and height(heights, slope) != height(heights, slope + 1)
      and is_level(heights, slope + 1, steps_in_turn)
      and is_level(heights, slope + 1 - steps_in_turn, 0)
  } else {
    is_level(heights, 0, steps_in_turn)
  }

  for step in reverse 0..steps_in_turn {
    // All that's been passed is level.
    invariant is_level(heights, step, steps_in_turn)

    if height(heights, step + 1) != height(heights, step) { return step }
  }

  none
}

pub fn Landscape.height(self, step: Int) -> Int { height(@heights, step) }

// Whether the first slope to the right of a step runs downhill.
pub fn Landscape.falls_to_right(self, step: Int) -> Bool {
  for next in step + 1..step + steps_in_turn {
    if @height(next) != @height(step) { return @height(next) < @height(step) }
  }

  false
}

// The points that get a mark on the rim.
pub fn Landscape.marks(self) -> List<Balance> {
  // A resting mark appears only where a small tilt either way raises the center of weight.
  claim every mark in result {
    if mark.kind == :stable { is_valley(@heights, mark) and mark.is_separate() }
  }

  claim every mark in result { @points.has(mark) }
  claim are_in_order(result)

  // Every separate point is marked, so the marks too alternate if all the points are separate.
  claim every point in @points {
    if point.is_separate() { result.has(point) }
  }

  claim if @points.all(it => it.is_separate()) { result == @points }

  @points.filter(it => it.is_separate())
}

// The same points, from the furthest tilt on the left to the furthest on the right.
pub fn Landscape.marks_from_left(self) -> List<Balance> {
  claim every mark in result { @points.has(mark) and mark.is_separate() }
  claim every point in @points {
    if point.is_separate() { result.has(point) }
  }

  claim every i in 1..result.size { result[i - 1].middle() < result[i].middle() }
  claim if @points.all(it => it.is_separate()) {
    every i in 0..result.size { result[i].kind != result[(i + 1) % result.size].kind }
  }

  claim if @points.all(it => it.is_separate()) {
    result.count(it => it.kind == :stable) == result.count(it => it.kind == :unstable)
  }

  marks = @marks()
  left = marks.find_where(it => it.is_on_left()) else marks.size

  // Swapping the two parts changes neither count.
  prove marks == marks[..left] + marks[left..]
  prove marks.count(it => it.kind == :stable)
    == marks[..left].count(it => it.kind == :stable) + marks[left..].count(it => it.kind == :stable)
  prove marks.count(it => it.kind == :unstable)
    == marks[..left].count(it => it.kind == :unstable)
      + marks[left..].count(it => it.kind == :unstable)

  marks[left..] + marks[..left]
}
