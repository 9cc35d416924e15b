// The lot as it is now, and the loop that moves it.
import ./cast { Member }
import ./dares { met_in_lot }
import ./keys { arrow }
import ./lot { Lot }
import ./rocking { Rocking }
import ./sound
import ./stars
import ./vector { Vector }
import ./workshop

// A hidden tab gets no frames, so a long gap counts as a short one.
const longest_frame_ms = 50.0

pub var lot = Lot()
var held_keys = Set<Text>()

task run {
  run while not @lot.is_still()

  var last_frame = await Window.next_frame()
  loop {
    now = await Window.next_frame()
    @lot.advance(workshop.cones, min(now - last_frame, longest_frame_ms) / 1000.0)
    sound_new_bonks()
    stars.award(met_in_lot(@lot))
    last_frame = now
  }
}

// A taller cone has a lower note.
fn sound_new_bonks() {
  for bonk in @lot.bonks {
    height = F64(workshop.cones[Int(bonk.member)].design.height)
    if bonk.age == 0.0 { sound.knock(48_000.0 / height, bonk.strength) }
  }
}

task follow_workshop {
  restart on workshop.cones

  @lot.wake_cones()
}

pub fn press(id: Int, point: Vector) {
  @lot.press(workshop.cones, id, point)
  if @lot.hands.get(id)?.holds is some(:cone(member)) { workshop.choose(member) }
}

pub fn move_hand(id: Int, point: Vector) {
  if @lot.hands.has(id) { @lot.move_hand(id, point) }
}

pub fn lift_hand(id: Int) { @lot.lift_hand(workshop.cones, id) }

// The browser has taken the pointer away, which isn't a tap.
pub fn lose_hand(id: Int) { _ = @lot.hands.swap_remove(id) }

pub fn poke(member: Member) { @lot.poke(workshop.cones, member) }

pub fn put_down(member: Member, tilt: F64) { @lot.pose(member).rocking = Rocking { tilt } }

pub fn tidy_up() { @lot = Lot { ..Lot(), steering: @lot.steering } }

pub fn shove_car() { @lot.shove_car() }

pub fn hold_key(event: KeyEvent) {
  if arrow(event.key) is none or event.alt or event.ctrl or event.meta { return }
  event.prevent_default()
  @held_keys.add(event.key)
  steer()
}

pub fn release_key(key: Str) {
  @held_keys.swap_remove(key)
  steer()
}

fn steer() {
  var steering = Vector {}
  for key in @held_keys { steering += arrow(key) else Vector {} }

  @lot.steering = steering
}

// A key or a button that's let go in another window is never reported.
task let_go_on_blur {
  loop {
    await Window.wait_for(["blur"])
    @held_keys = Set<Text>()
    @lot.hands.clear()
    steer()
  }
}
