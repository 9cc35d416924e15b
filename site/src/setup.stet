// The shot that's being set up. Each change is saved at once.
import storage
import widgets/toasts
import ./cast { Member }
import ./ground
import ./hand { Hand, Thing }
import ./layout { carried_spot, free_place, lay_out }
import ./lot { Lot }
import ./shot { Power, Shot, aim_of, eighths }
import ./vector { Vector }
import ./workshop

live saved = storage.slot("shot", Shot.first())
pub live shot = @saved.value

// The hands that are down, by the browser's id for each pointer. The shot only changes at a drop.
var hands = Map<Int, Hand>()

live laid_out = lay_out(@shot, workshop.cones)
pub live lot = with_things_carried(@laid_out)

fn with_things_carried(take lot: Lot) -> Lot {
  for _, hand in @hands {
    if hand.has_moved {
      lot.spot(hand.holds) = carried_spot(@shot, workshop.cones, hand.holds, hand.goal())
    }
  }

  lot
}

task report_lost_shot {
  run while @saved.is_unreadable

  notice = "The saved shot couldn’t be read, so it’s back to the first shot."
  toasts.show(notice, kind: :warning, duration: 0s)
}

pub fn set_aim(degrees: Int) { @saved.change(it => it.aim = aim_of(degrees)) }

pub fn set_power(power: Power) { @saved.change(it => it.power = power) }

pub fn pick_rest(member: Member, tilt: F64) {
  @saved.change(it => it.stands[Int(member)].rest = eighths(tilt))
}

pub fn start_over() { @saved.set(Shot.first()) }

// A thing that doesn't move changes nothing, even if it's only where it is to keep clear of another.
fn put(thing: Thing, goal: Vector) {
  place = free_place(@shot, workshop.cones, thing, goal)
  if place.spot() != @laid_out.spot(thing) { @saved.change(it => it.place(thing) = place) }
}

pub fn nudge(thing: Thing, by: Vector) {
  if thing is :cone(member) { workshop.choose(member) }
  put(thing, @laid_out.spot(thing) + by)
}

// A thing can only be held by one hand, so a second hand takes it from the first.
pub fn press(id: Int, point: Vector) {
  holds = @lot.thing_at(workshop.cones, point) else return
  if holds is :cone(member) { workshop.choose(member) }
  grip = point - ground.to_picture(@lot.spot(holds))
  @hands.retain((_, other) => other.holds != holds)
  @hands[id] = Hand { holds, grip, start: point, at: point }
}

pub fn move_hand(id: Int, point: Vector) {
  if edit @hands.get(id) is some(hand) { hand.move_to(point) }
}

pub fn lift_hand(id: Int) {
  hand = @hands.swap_remove(id) else return
  if hand.has_moved { put(hand.holds, hand.goal()) }
}

// A thing that's never put down goes back to where it was.
pub fn lose_hand(id: Int) { _ = @hands.swap_remove(id) }

pub fn let_go() { @hands.clear() }
