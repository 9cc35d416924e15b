// The lot as it is now, and the loop that moves it.
import ./lot { Lot }
import ./vector { Vector }
import ./workshop

// A hidden tab gets no frames, so a long gap counts as a short one.
const longest_frame_ms = 50.0

pub var lot = Lot()

task run {
  run while not @lot.is_still()

  var last_frame = await Window.next_frame()
  loop {
    now = await Window.next_frame()
    @lot.advance(workshop.cones, min(now - last_frame, longest_frame_ms) / 1000.0)
    last_frame = now
  }
}

pub fn press(id: Int, point: Vector) { @lot.press(workshop.cones, id, point) }

pub fn move_hand(id: Int, point: Vector) {
  if @lot.hands.has(id) { @lot.move_hand(id, point) }
}

pub fn lift_hand(id: Int) { @lot.lift_hand(workshop.cones, id) }

// The browser has taken the pointer away, which isn't a tap.
pub fn lose_hand(id: Int) { _ = @lot.hands.swap_remove(id) }
