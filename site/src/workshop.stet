// The cones as the player has made them. A change shows at once, but it's only saved, as one step
// for Undo, when the gesture that makes it is finished.
import json
import storage
import extra/undo
import widgets/toasts
import ./cast { Member, first_design }
import ./cone { Cone }
import ./dares { met_by_cone }
import ./design { Design, Grams }
import ./editing
import ./editing { Part }
import ./garage { Garage, salvage }
import ./stars
import ./vector { Vector }

const garage_key = "cones"

// The slot does the saving. It would read every design or none, so they're read from its text.
live garage = storage.slot(garage_key, Garage())
live other_tabs = storage.watch(garage_key, on.outside_change: follow_other_tab())
var saved_text = read_text()
live saved = salvage(@saved_text)

// The designs as they were when the last gesture finished, in the order of `Member.all`.
var finished = saved_designs()
pub var history = undo.History<List<Design>>.new()
pub var cones = @finished.map(design => Cone(design))

// The cone that's on the bench.
pub var chosen = Member.pip
pub live cone = @cones[Int(@chosen)]

pub var is_mirrored = true

// A part that a pointer is holding, and how far its middle is from the pointer.
pub data Drag { pointer: Int, part: Part, offset: Vector }
pub var drag: Drag? = none

fn read_text() -> Text { Storage.get(:local, garage_key) else json.encode(Garage()) }

fn saved_designs() -> List<Design> { Member.all.map(member => @saved.garage.design(member)) }

// If the slot can't read all of its text, it copies that aside and starts from an empty garage.
fn save(member: Member) {
  text = read_text()
  (design, readable) = (@finished[Int(member)], salvage(text).garage)
  @garage.change(it => {
    it.fill_from(readable)
    it.keep(member, design)
  })

  // If another tab has only just saved, this one still has to follow it.
  if text == @saved_text { @saved_text = read_text() }
}

// Undo would erase what the other tab did, so the history goes too.
fn follow_other_tab() {
  if read_text() == @saved_text { return }
  @saved_text = read_text()
  @drag = none
  @history.clear()
  @finished = saved_designs()
  @cones = @finished.map(design => Cone(design))
}

task report_lost_cones {
  restart on @saved.lost

  if @saved.notice() is some(notice) { toasts.show(notice, kind: :warning, duration: 0s) }
}

pub fn choose(member: Member) {
  if member != @chosen { finish() }
  @chosen = member
}

fn preview(design: Design) {
  if design != @cone.design { @cones[Int(@chosen)] = Cone(design) }
}

pub fn finish() {
  @drag = none
  (index, design) = (Int(@chosen), @cone.design)
  if design == @finished[index] { return }
  @history.record(@finished)
  @finished[index] = design
  save(@chosen)
  stars.award_dares(met_by_cone(@chosen, @cone))
}

fn change_to(design: Design) {
  preview(design)
  finish()
}

pub fn start_drag(pointer: Int, point: Vector) {
  part = editing.part_at(@cone, point) else return
  finish()
  @drag = Drag { pointer, part, offset: editing.position(@cone, part) - point }
}

pub fn continue_drag(pointer: Int, point: Vector) {
  held = @drag else return
  if held.pointer != pointer { return }
  goal = editing.snapped(held.part, point + held.offset)
  preview(editing.moved(@cone, held.part, goal, @is_mirrored))
}

pub fn lift_pointer(pointer: Int) {
  if @drag?.pointer == pointer { finish() }
}

// A button that's let go in another window is never reported.
task finish_on_blur {
  loop {
    await Window.wait_for(["blur"])
    finish()
  }
}

pub fn nudge(part: Part, by: Vector) {
  change_to(editing.moved(@cone, part, editing.position(@cone, part) + by, @is_mirrored))
}

pub fn preview_grams(grams: Grams) { preview(Design { ..@cone.design, grams }) }

pub fn set_mirrored(is_on: Bool) { @is_mirrored = is_on }

pub fn reset() { change_to(first_design(@chosen)) }

pub fn surprise() {
  change_to(editing.surprise(Random.below(1_000_000), @is_mirrored))
}

pub fn step_back() {
  finish()
  if @history.undo(edit @finished) { show_step() }
}

pub fn step_forward() {
  finish()
  if @history.redo(edit @finished) { show_step() }
}

// A step changes one cone, which goes on the bench so that the player sees what happened.
fn show_step() {
  @chosen = Member.all.first_where(it => @cones[Int(it)].design != @finished[Int(it)]) else return
  preview(@finished[Int(@chosen)])
  save(@chosen)
}
