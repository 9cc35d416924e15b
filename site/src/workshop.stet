// The cones as the player has made them.
import ./cast { Member, first_design }
import ./cone { Cone }
import ./design { Design, Grams }
import ./editing
import ./editing { Part }
import ./vector { Vector }

pub var cones = Member.all.map(member => Cone(first_design(member)))

// The cone that's on the bench.
pub var chosen = Member.pip
pub live cone = @cones[Int(@chosen)]

pub var is_mirrored = true

// A part that a pointer is holding, and how far its middle is from the pointer.
pub data Drag { pointer: Int, part: Part, offset: Vector }
pub var drag: Drag? = none

pub fn choose(member: Member) {
  if member != @chosen { end_drag() }
  @chosen = member
}

fn redesign(design: Design) {
  if design != @cone.design { @cones[Int(@chosen)] = Cone(design) }
}

pub fn start_drag(pointer: Int, point: Vector) {
  part = editing.part_at(@cone, point) else return
  end_drag()
  @drag = Drag { pointer, part, offset: editing.position(@cone, part) - point }
}

pub fn continue_drag(pointer: Int, point: Vector) {
  held = @drag else return
  if held.pointer != pointer { return }
  goal = editing.snapped(held.part, point + held.offset)
  redesign(editing.moved(@cone.design, held.part, goal, @is_mirrored))
}

pub fn lift_pointer(pointer: Int) {
  if @drag?.pointer == pointer { end_drag() }
}

fn end_drag() { @drag = none }

// A button that's let go in another window is never reported.
task end_drag_on_blur {
  loop {
    await Window.wait_for(["blur"])
    end_drag()
  }
}

pub fn nudge(part: Part, by: Vector) {
  redesign(editing.moved(@cone.design, part, editing.position(@cone, part) + by, @is_mirrored))
}

pub fn set_grams(grams: Grams) { redesign(Design { ..@cone.design, grams }) }

pub fn set_mirrored(is_on: Bool) { @is_mirrored = is_on }
