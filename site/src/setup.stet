// The shot that's being set up. Each change is saved at once.
import storage
import widgets/toasts
import ./aiming { Arrow, knob_radius }
import ./cast { Member }
import ./ground
import ./hand { Hand, Thing, slack, things }
import ./layout { after_move, carried_spot, lay_out }
import ./lot { Lot }
import ./puzzles { Puzzle, shot_of }
import ./shot { Power, Shot, aim_of, eighths }
import ./vector { Vector }
import ./workshop

live saved = storage.slot("shot", Shot.first())
pub live own_shot = @saved.value

// While a puzzle is open, its shot stands in for the player's own, and can't be changed.
pub var puzzle: Puzzle? = none
pub live shot = if @puzzle is some(puzzle) { shot_of(puzzle) } else { @own_shot }

// The hands that are down, by the browser's id for each pointer. The shot only changes at a drop.
var hands = Map<Int, Hand>()

// The pointer that's holding the arrow's knob, where it pressed, and how the arrow was then.
data Aiming { pointer: Int, start: Vector, arrow: Arrow }
var aiming: Aiming? = none

live laid_out = lay_out(@shot, workshop.cones)
pub live lot = with_things_carried(@laid_out)
pub live arrow = Arrow(@shot, @lot.car.spot)

fn with_things_carried(take lot: Lot) -> Lot {
  lot.hands = @hands
  for _, hand in @hands {
    if hand.has_moved {
      lot.spot(hand.holds) = carried_spot(@shot, workshop.cones, hand.holds, hand.goal())
    }
  }

  lot
}

task report_lost_shot {
  run while @saved.is_unreadable

  notice = "The saved shot couldn’t be read, so it’s back to the first shot."
  toasts.show(notice, kind: :warning, duration: 0s)
}

pub fn open(puzzle: Puzzle?) { @puzzle = puzzle }

pub fn set_aim(degrees: Int) { @saved.change(it => it.aim = aim_of(degrees)) }

pub fn set_power(power: Power) { @saved.change(it => it.power = power) }

pub fn pick_rest(member: Member, tilt: F64) {
  @saved.change(it => it.stands[Int(member)].rest = eighths(tilt))
}

pub fn start_over() { @saved.set(Shot.first()) }

fn put(thing: Thing, goal: Vector) {
  carried = @hands.values().filter(it => it.has_moved).map(it => it.holds)
  moved = after_move(@shot, workshop.cones, thing, goal, carried)
  if moved == @shot { return }
  @saved.change(it => {
    for each_thing in things { it.place(each_thing) = moved.place(each_thing) }
  })
}

pub fn nudge(thing: Thing, by: Vector) {
  if thing is :cone(member) { workshop.choose(member) }
  put(thing, @laid_out.spot(thing) + by)
}

// A thing can only be held by one hand, so a second hand takes it from the first.
pub fn press(id: Int, point: Vector, pressed: Thing?) {
  if @puzzle is not none {
    if pressed is some(:cone(member)) { workshop.choose(member) }
    return
  }

  // The knob is small on a phone, so it has more slack where that takes no press from a thing.
  reach = knob_radius + if pressed is none { 4.0 * slack } else { 0.0 }
  if (point - @arrow.knob()).length() <= reach {
    @aiming = Aiming { pointer: id, start: point, arrow: @arrow }
    return
  }

  holds = pressed else return
  if holds is :cone(member) { workshop.choose(member) }
  grip = point - ground.to_picture(@lot.spot(holds))
  @hands.retain((_, other) => other.holds != holds)
  @hands[id] = Hand { holds, grip, start: point, at: point }
}

pub fn move_hand(id: Int, point: Vector) {
  if edit @hands.get(id) is some(hand) { hand.carry_to(point) }
  if @aiming is some(held) and held.pointer == id {
    (aim, power) = held.arrow.dragged(point - held.start)
    if (aim, power) != (@shot.aim, @shot.power) {
      @saved.change(it => it = Shot { ..it, aim, power })
    }
  }
}

pub fn lift_hand(id: Int) {
  if @hands.get(id) is some(hand) and hand.has_moved { put(hand.holds, hand.goal()) }
  lose_hand(id)
}

// A thing that's never put down goes back to where it was.
pub fn lose_hand(id: Int) {
  _ = @hands.swap_remove(id)
  if @aiming?.pointer == id { @aiming = none }
}

pub fn let_go() {
  @hands.clear()
  @aiming = none
}
