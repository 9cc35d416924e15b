// What a `Hand` in play and a `Carry` in a set-up have in common.
import ./cast { Thing }
import ./vector { Vector }

// In millimeters.
const longest_tap = 16.0

// The way that a finger or a mouse has gone since it was pressed. It's a tap until it has moved.
pub data Stroke { start: Vector, at: Vector, has_moved: Bool = false }

pub fn Stroke.new(point: Vector) -> Stroke { Stroke { start: point, at: point } }

pub fn Stroke.move_to(edit self, point: Vector) {
  @at = point
  if (point - @start).length() > longest_tap { @has_moved = true }
}

pub trait Holder { holds(self) -> Thing }

// The holders are kept by the browser's id for each pointer. A thing can only be held by one, so a
// second takes it from the first.
pub fn take_hold<T: Holder>(edit holders: Map<Int, T>, id: Int, take holder: T) {
  holders.retain((_, other) => other.holds() != holder.holds())
  holders[id] = holder
}
