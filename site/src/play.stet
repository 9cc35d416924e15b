// The lot as it is now, and the loop that moves it.
import ./lot { Lot }
import ./workshop

// A hidden tab gets no frames, so a long gap counts as a short one.
const longest_frame_ms = 50.0

pub var lot = Lot()

task run {
  run while not @lot.is_still()

  var last_frame = await Window.next_frame()
  loop {
    now = await Window.next_frame()
    @lot.advance(workshop.cones, min(now - last_frame, longest_frame_ms) / 1000.0)
    last_frame = now
  }
}
