// The honk that's sounding now.
import ./frames { at_each_frame }
import ./horn { Horn }
import ./lot { Lot }
import ./setup
import ./sound

pub var horn = Horn()

pub fn honk(lot: Lot) {
  // Every change to the shot, and every finished one to a design, is saved at once.
  claim never uses Storage

  @horn.honk(lot, held_in_set_up: setup.held_things)
  sound.beep()
}

// A fright mustn't follow a cone into another lot, where it may be far from the car.
pub fn hush() { @horn = Horn() }

task play_honk {
  run while not @horn.is_quiet()

  await at_each_frame(seconds => @horn.advance(seconds))
}
