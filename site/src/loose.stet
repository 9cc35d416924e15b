// The lot that hands and keys move. It's free play's, or that of a run which has ended or been
// called off.
import ./cast { Member }
import ./hand { Hand }
import ./honking
import ./lot { Lot }
import ./rocking { Rocking }
import ./vector { Vector }
import ./workshop

pub var lot = Lot()

// Free play's lot, while a shot is being played.
var lot_put_aside = Lot()

pub fn put_aside() { @lot_put_aside = @lot }

// A cone may have been reshaped meanwhile.
pub fn bring_back() {
  @lot = @lot_put_aside
  @lot.wake_cones()
}

pub fn take_over(lot: Lot) { @lot = lot }

pub fn tidy_up() {
  honking.hush()
  @lot = Lot { ..Lot(), steering: @lot.steering }
}

pub fn advance(seconds: F64) { @lot.advance(workshop.cones, seconds) }

task wake_reshaped_cones {
  restart on workshop.cones

  @lot.wake_cones()
}

pub fn shove_car() { @lot.shove_car() }

pub fn steer(way: Vector) { @lot.steering = way }

pub fn poke(member: Member) { @lot.poke(workshop.cones, member) }

pub fn put_down(member: Member, tilt: F64) { @lot.pose(member).rocking = Rocking { tilt } }

pub fn press(id: Int, hand: Hand) {
  @lot.press(id, hand)
  if hand.holds() is :cone(member) { workshop.choose(member) }
}

// A mouse that's only passing over mustn't make the lot be drawn again.
pub fn move_hand(id: Int, point: Vector) {
  if @lot.hands.has(id) { @lot.move_hand(id, point) }
}

pub fn lift_hand(id: Int) { @lot.lift_hand(workshop.cones, id) }

// Unlike lifting it, this is never a tap.
pub fn lose_hand(id: Int) { _ = @lot.hands.swap_remove(id) }

pub fn let_go() { @lot.hands.clear() }
