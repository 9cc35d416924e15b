// The lot as it is now, and the loops that move it.
import ./cast { Member }
import ./dares { met_in_lot }
import ./horn { Horn }
import ./keys { key_direction }
import ./lot { Lot }
import ./puzzles { Puzzle }
import ./result
import ./rocking { Rocking, tick }
import ./run { Run }
import ./same_shot { would_repeat }
import ./setup
import ./sound
import ./stars
import ./vector { Vector }
import ./workshop

// A hidden tab gets no frames, so a long gap counts as a short one.
const longest_frame_ms = 50.0

// Once a run has ended or been called off, its lot can be played with as free play's is.
pub type Phase = free_play | setting_up | running | after_run
pub var phase = Phase.free_play

// The lot that hands and keys move, and free play's own while it's put aside for a shot.
var loose = Lot()
var put_aside = Lot()

// The run that's playing, or whose lot is being played with.
var run: Run? = none
var held_keys = Set<Text>()

pub live lot = match @phase {
  :free_play | :after_run => @loose
  :setting_up => setup.lot
  :running => @run?.lot else panic("Go makes a run")
}

pub var horn = Horn()
pub live drawn_lot = @horn.lift_cones(@lot)

fn seconds_between(last_frame: F64, now: F64) -> F64 {
  min(now - last_frame, longest_frame_ms) / 1000.0
}

task move_loose_lot {
  run while @phase is :free_play | :after_run and not @loose.is_still()

  var last_frame = await Window.next_frame()
  loop {
    now = await Window.next_frame()
    @loose.advance(workshop.cones, seconds_between(last_frame, now))
    sound_new_bonks(@loose)
    stars.award_dares(if @run is some(run) { run.earned_in(@loose) } else { met_in_lot(@loose) })
    last_frame = now
  }
}

// The frames only decide how many of the run's ticks are shown at a time.
task play_run {
  run while @phase == :running

  var last_frame = await Window.next_frame()
  var seconds_due = 0.0
  loop {
    now = await Window.next_frame()
    seconds_due += seconds_between(last_frame, now)
    while seconds_due >= tick {
      if edit @run is some(run) {
        run.step()
        sound_new_bonks(run.lot)
      }

      seconds_due -= tick
    }

    follow_run()
    last_frame = now
  }
}

task play_honk {
  run while not @horn.is_quiet()

  var last_frame = await Window.next_frame()
  loop {
    now = await Window.next_frame()
    @horn.advance(seconds_between(last_frame, now))
    last_frame = now
  }
}

fn follow_run() {
  if @run is some(run) {
    stars.award_dares(run.dares)
    if not run.is_over() { return }
    result.show(run)
    if setup.puzzle is some(puzzle) and puzzle.is_won_by(run) { stars.award_puzzle(puzzle) }
    let_loose()
  }
}

// A taller cone has a lower note.
fn sound_new_bonks(lot: Lot) {
  for bonk in lot.bonks {
    height = F64(workshop.cones[Int(bonk.member)].design.height)
    if bonk.age == 0.0 { sound.knock(48_000.0 / height, bonk.strength) }
  }
}

task follow_changes {
  restart on workshop.cones, setup.shot

  if @run is some(run) and not would_repeat(run, setup.shot, workshop.cones) { set_up() }
}

task follow_workshop {
  restart on workshop.cones

  @loose.wake_cones()
}

fn enter(phase: Phase) {
  let_go()
  hush()
  if @phase == :free_play { @put_aside = @loose }
  @phase = phase
  @run = none
}

pub fn play_freely() {
  enter(:free_play)
  @loose = @put_aside
  @loose.wake_cones()
}

pub fn set_up() { enter(:setting_up) }

// With no puzzle, it's the player's own shot.
pub fn open_shot(puzzle: Puzzle?) {
  if puzzle != setup.puzzle { result.clear() }
  setup.open(puzzle)
  set_up()
}

pub fn go() {
  enter(:running)
  result.clear()
  @run = Run(setup.shot, workshop.cones)
}

pub fn skip() {
  if @phase != :running { return }
  hush()
  if edit @run is some(run) { run.skip_to_end() }
  follow_run()
}

// Hands a run's lot over to the player. If the run isn't over, that calls it off.
fn let_loose() {
  if @phase != :running { return }
  @loose = @lot
  @phase = :after_run
}

// A hopping cone is pressed where it's drawn.
pub fn press(id: Int, point: Vector) {
  if @phase == :setting_up {
    return setup.press(id, point, @drawn_lot.thing_at(workshop.cones, point))
  }

  let_loose()
  @loose.press(id, @drawn_lot.hand_at(workshop.cones, point))
  if @loose.hands.get(id)?.holds() is some(:cone(member)) { workshop.choose(member) }
}

pub fn move_hand(id: Int, point: Vector) {
  if @phase == :setting_up { return setup.move_hand(id, point) }
  if @loose.hands.has(id) { @loose.move_hand(id, point) }
}

pub fn lift_hand(id: Int) {
  if @phase == :setting_up { return setup.lift_hand(id) }
  @loose.lift_hand(workshop.cones, id)
}

// The browser has taken the pointer away, which isn't a tap.
pub fn lose_hand(id: Int) {
  if @phase == :setting_up { return setup.lose_hand(id) }
  _ = @loose.hands.swap_remove(id)
}

pub fn poke(member: Member) {
  let_loose()
  @loose.poke(workshop.cones, member)
}

pub fn put_down(member: Member, tilt: F64) {
  if @phase == :setting_up { return setup.pick_rest(member, tilt) }
  let_loose()
  @loose.pose(member).rocking = Rocking { tilt }
}

pub fn tidy_up() {
  hush()
  @loose = Lot { ..Lot(), steering: @loose.steering }
}

pub fn shove_car() { @loose.shove_car() }

pub fn honk() {
  // Every change to the shot, and every finished one to a design, is saved at once.
  claim never uses Storage

  @horn.honk(@lot, held_in_set_up: setup.held_things)
  sound.beep()
}

// A fright mustn't follow a cone into another lot, where it may be far from the car.
fn hush() { @horn = Horn() }

pub fn hold_key(event: KeyEvent) {
  if key_direction(event.key) is none or event.alt or event.ctrl or event.meta { return }
  if @phase == :setting_up { return }
  event.prevent_default()
  let_loose()
  @held_keys.add(event.key)
  steer()
}

pub fn release_key(key: Str) {
  @held_keys.swap_remove(key)
  steer()
}

fn steer() {
  var steering = Vector {}
  for key in @held_keys { steering += key_direction(key) else Vector {} }

  @loose.steering = steering
}

fn let_go() {
  @held_keys = Set<Text>()
  @loose.hands.clear()
  setup.let_go()
  steer()
}

// A key or a button that's let go in another window is never reported.
task let_go_on_blur {
  loop {
    await Window.wait_for(["blur"])
    let_go()
  }
}
