// The phases of play, which lot each of them shows, and the steps from one to another.
import ./dares { met_in_lot }
import ./frames { at_each_frame }
import ./honking
import ./loose
import ./puzzles { Puzzle }
import ./result
import ./rocking { tick }
import ./run { Run }
import ./same_shot { would_repeat }
import ./setup
import ./sound
import ./stars
import ./steering
import ./workshop

// Once a run has ended or been called off, its lot can be played with as free play's is.
pub type Phase = free_play | setting_up | running | after_run
pub var phase = Phase.free_play

// The run that's playing, or whose lot is being played with.
var run: Run? = none

pub live lot = match @phase {
  :free_play | :after_run => loose.lot
  :setting_up => setup.lot
  :running => @run?.lot else panic("Go makes a run")
}

pub live drawn_lot = honking.horn.lift_cones(@lot)

fn enter(phase: Phase) {
  let_go()
  honking.hush()
  if @phase == :free_play { loose.put_aside() }
  @phase = phase
  @run = none
}

pub fn play_freely() {
  enter(:free_play)
  loose.bring_back()
}

pub fn set_up() { enter(:setting_up) }

// With no puzzle, it's the player's own shot.
pub fn open_shot(puzzle: Puzzle?) {
  if puzzle != setup.puzzle { result.clear() }
  setup.open(puzzle)
  set_up()
}

pub fn go() {
  enter(:running)
  result.clear()
  @run = Run(setup.shot, workshop.cones)
}

pub fn skip() {
  if @phase != :running { return }
  honking.hush()
  if edit @run is some(run) { run.skip_to_end() }
  award_and_finish_run()
}

// Hands a run's lot over to the player. If the run isn't over, that calls it off.
pub fn let_run_loose() {
  if @phase != :running { return }
  loose.take_over(@lot)
  @phase = :after_run
}

// Gives the stars that the run has won so far, and its result if it's over.
fn award_and_finish_run() {
  if @run is some(run) {
    stars.award_dares(run.dares)
    if not run.is_over() { return }
    result.show(run)
    if setup.puzzle is some(puzzle) and puzzle.is_won_by(run) { stars.award_puzzle(puzzle) }
    let_run_loose()
  }
}

task move_loose_lot {
  run while @phase is :free_play | :after_run and not loose.lot.is_still()

  await at_each_frame(seconds => {
    loose.advance(seconds)
    sound.knock_for_new_bonks(loose.lot, workshop.cones)
    met = if @run is some(run) { run.earned_in(loose.lot) } else { met_in_lot(loose.lot) }
    stars.award_dares(met)
  })
}

// The frames only decide how many of the run's ticks are shown at a time.
task play_run {
  run while @phase == :running

  var seconds_due = 0.0
  await at_each_frame(seconds => {
    seconds_due += seconds
    while seconds_due >= tick {
      if edit @run is some(run) {
        run.step()
        sound.knock_for_new_bonks(run.lot, workshop.cones)
      }

      seconds_due -= tick
    }

    award_and_finish_run()
  })
}

task set_up_again_after_change {
  restart on workshop.cones, setup.shot

  if @run is some(run) and not would_repeat(run, setup.shot, workshop.cones) { set_up() }
}

fn let_go() {
  steering.let_go()
  loose.let_go()
  setup.let_go()
}

// A key or a button that's let go in another window is never reported.
task let_go_on_blur {
  loop {
    await Window.wait_for(["blur"])
    let_go()
  }
}
