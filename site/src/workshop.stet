// The cones as the player has made them. A change shows at once, but it's only saved, as one step
// for Undo, when the gesture that makes it is finished.
import storage
import extra/undo
import ./cast { Member, first_design }
import ./cone { Cone }
import ./dares { met_by_cone }
import ./design { Design, Grams }
import ./editing
import ./editing { Part }
import ./saved_cones
import ./stars
import ./vector { Vector }

// The designs as they were when the last gesture finished. They're only for Undo, and for telling
// whether a gesture has changed anything.
var last_finished = saved_cones.designs()
pub var history = undo.History<List<Design>>.new()

// The cones as they are now, in the order of `Member.all`. These are the ones to show and to play
// with. They're ahead of what's saved during a gesture, and when the browser can't save.
pub var cones = @last_finished.map(design => Cone(design))

// The cone that's on the bench.
pub var chosen = Member.pip
pub live cone = @cones[Int(@chosen)]

pub var is_mirrored = true

// A part that a pointer is holding, and how far its middle is from the pointer.
pub data Drag { pointer: Int, part: Part, offset: Vector }
pub var drag: Drag? = none

pub fn choose(member: Member) {
  if member != @chosen { finish() }
  @chosen = member
}

fn preview(design: Design) {
  if design != @cone.design { @cones[Int(@chosen)] = Cone(design) }
}

pub fn finish() {
  @drag = none
  (index, design) = (Int(@chosen), @cone.design)
  if design == @last_finished[index] { return }
  @history.record(@last_finished)
  @last_finished[index] = design
  saved_cones.save(@chosen, design)
  stars.award_dares(met_by_cone(@chosen, @cone))
}

fn change_to(design: Design) {
  preview(design)
  finish()
}

pub fn start_drag(pointer: Int, point: Vector) {
  part = editing.part_at(@cone, point) else return
  finish()
  @drag = Drag { pointer, part, offset: editing.position(@cone, part) - point }
}

pub fn continue_drag(pointer: Int, point: Vector) {
  held = @drag else return
  if held.pointer != pointer { return }
  goal = editing.snapped(held.part, point + held.offset)
  preview(editing.moved(@cone, held.part, goal, @is_mirrored))
}

pub fn lift_pointer(pointer: Int) {
  if @drag?.pointer == pointer { finish() }
}

// A button that's let go in another window is never reported.
task finish_on_blur {
  loop {
    await Window.wait_for(["blur"])
    finish()
  }
}

pub fn nudge(part: Part, by: Vector) {
  change_to(editing.moved(@cone, part, editing.position(@cone, part) + by, @is_mirrored))
}

pub fn preview_grams(grams: Grams) { preview(Design { ..@cone.design, grams }) }

pub fn set_mirrored(is_on: Bool) { @is_mirrored = is_on }

pub fn reset() { change_to(first_design(@chosen)) }

pub fn surprise() {
  change_to(editing.surprise(Random.below(1_000_000), @is_mirrored))
}

pub fn step_back() {
  finish()
  if @history.undo(edit @last_finished) { show_step() }
}

pub fn step_forward() {
  finish()
  if @history.redo(edit @last_finished) { show_step() }
}

// A step changes one cone, which goes on the bench so that the player sees what happened.
fn show_step() {
  changed = Member.all.first_where(it => @cones[Int(it)].design != @last_finished[Int(it)])
  @chosen = changed else return
  design = @last_finished[Int(@chosen)]
  preview(design)
  saved_cones.save(@chosen, design)
}

// Nothing reads this, but declaring it is what makes the page listen. A slot's own way to listen
// would miss a text that can only be partly read.
live other_tabs = storage.watch(saved_cones.storage_key, on.outside_change: take_other_tabs_cones())

// Undo would erase what the other tab did, so the history goes too.
fn take_other_tabs_cones() {
  if not saved_cones.catch_up() { return }
  @drag = none
  @history.clear()
  @last_finished = saved_cones.designs()
  @cones = @last_finished.map(design => Cone(design))
}
