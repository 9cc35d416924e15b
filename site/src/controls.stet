// Sends what the player does in the lot to the set-up, or else to the loose lot. Anything that
// pushes the loose lot calls a run off first.
import ./cast { Member }
import ./keys { key_direction }
import ./loose
import ./play
import ./setup
import ./steering
import ./vector { Vector }
import ./workshop

// What a finger or a mouse does in the picture. It's lost if the browser takes it away.
pub type Pointing = press(Vector) | move(Vector) | lift | lose

// A hopping cone is pressed where it's drawn, so both ways look for it in `play.drawn_lot`.
pub fn point(id: Int, pointing: Pointing) {
  if play.phase == :setting_up {
    point_in_set_up(id, pointing)
  } else {
    point_in_play(id, pointing)
  }
}

fn point_in_set_up(id: Int, pointing: Pointing) {
  match pointing {
    :press(at) => setup.press(id, at, play.drawn_lot.thing_at(workshop.cones, at))
    :move(at) => setup.move_hand(id, at)
    :lift => setup.lift_hand(id)
    :lose => setup.lose_hand(id)
  }
}

fn point_in_play(id: Int, pointing: Pointing) {
  match pointing {
    :press(at) => {
      play.let_run_loose()
      loose.press(id, play.drawn_lot.hand_at(workshop.cones, at))
    }
    :move(at) => loose.move_hand(id, at)
    :lift => loose.lift_hand(id)
    :lose => loose.lose_hand(id)
  }
}

// In a set-up, the arrow keys only move the thing that has the focus.
pub fn hold_key(event: KeyEvent) {
  if key_direction(event.key) is none or event.alt or event.ctrl or event.meta { return }
  if play.phase == :setting_up { return }
  event.prevent_default()
  play.let_run_loose()
  steering.hold(event.key)
}

pub fn poke(member: Member) {
  play.let_run_loose()
  loose.poke(member)
}

pub fn put_down(member: Member, tilt: F64) {
  play.let_run_loose()
  loose.put_down(member, tilt)
}
