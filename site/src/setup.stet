// The shot that's being set up. Each change is saved at once.
import storage
import widgets/toasts
import ./aiming { Arrow }
import ./carry { Carry }
import ./cast { Member, Thing }
import ./holding { take_hold }
import ./layout { after_move, carried_spot, lay_out }
import ./lot { Lot }
import ./puzzles { Puzzle, shot_of }
import ./shot { Power, Shot, aim_of, eighths }
import ./vector { Vector }
import ./workshop

live saved = storage.slot("shot", Shot.first())
pub live own_shot = @saved.value

// While a puzzle is open, its shot stands in for the player's own, and can't be changed.
pub var puzzle: Puzzle? = none
pub live shot = if @puzzle is some(puzzle) { shot_of(puzzle) } else { @own_shot }

// The things that hands are holding, by pointer. The shot only changes when one is let go.
var carries = Map<Int, Carry>()
pub live held_things = @carries.values().map(it => it.holds())

// The pointer that's holding the arrow's knob, where it pressed, and how the arrow was then.
data Aiming { pointer: Int, start: Vector, arrow: Arrow }
var aiming: Aiming? = none

live laid_out = lay_out(@shot, workshop.cones)
pub live lot = with_things_carried(@laid_out)
pub live arrow = Arrow(@shot, @lot.car.spot)

fn with_things_carried(take lot: Lot) -> Lot {
  for _, carry in @carries {
    goal = carry.goal else continue
    lot.spot(carry.holds()) = carried_spot(@shot, workshop.cones, carry.holds(), goal)
  }

  lot
}

task report_lost_shot {
  run while @saved.is_unreadable

  notice = "The saved shot couldn’t be read, so it’s back to the first shot."
  toasts.show(notice, kind: :warning, duration: 0s)
}

pub fn open(puzzle: Puzzle?) { @puzzle = puzzle }

pub fn set_aim(degrees: Int) { @saved.change(it => it.aim = aim_of(degrees)) }

pub fn set_power(power: Power) { @saved.change(it => it.power = power) }

pub fn pick_rest(member: Member, tilt: F64) {
  @saved.change(it => it.stands[Int(member)].rest = eighths(tilt))
}

pub fn start_over() { @saved.set(Shot.first()) }

fn put(thing: Thing, goal: Vector) {
  carried = @carries.values().filter(it => it.goal is not none).map(it => it.holds())
  moved = after_move(@shot, workshop.cones, thing, goal, carried)
  if moved == @shot { return }

  // Saving all of `moved` could undo an aim, a power or a pick that another tab has just saved.
  @saved.change(it => it.copy_places_from(moved))
}

pub fn nudge(thing: Thing, by: Vector) {
  if thing is :cone(member) { workshop.choose(member) }
  put(thing, @laid_out.spot(thing) + by)
}

pub fn press(id: Int, point: Vector, pressed: Thing?) {
  if @puzzle is not none {
    if pressed is some(:cone(member)) { workshop.choose(member) }
    return
  }

  if @arrow.takes_press(point, is_on_thing: pressed is not none) {
    @aiming = Aiming { pointer: id, start: point, arrow: @arrow }
    return
  }

  thing = pressed else return
  if thing is :cone(member) { workshop.choose(member) }
  carry = Carry(thing, @lot.spot(thing), point)
  take_hold(edit @carries, id, carry)
}

pub fn move_hand(id: Int, point: Vector) {
  if edit @carries.get(id) is some(carry) { carry.follow(point) }
  if @aiming is some(held) and held.pointer == id {
    (aim, power) = held.arrow.dragged(point - held.start)
    if (aim, power) != (@shot.aim, @shot.power) {
      @saved.change(it => it = Shot { ..it, aim, power })
    }
  }
}

pub fn lift_hand(id: Int) {
  if @carries.get(id) is some(carry) and carry.goal is some(goal) { put(carry.holds(), goal) }
  lose_hand(id)
}

// A thing that's never put down goes back to where it was.
pub fn lose_hand(id: Int) {
  _ = @carries.swap_remove(id)
  if @aiming?.pointer == id { @aiming = none }
}

pub fn let_go() {
  @carries.clear()
  @aiming = none
}
