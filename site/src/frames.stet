// The loop behind everything that moves.

// A hidden tab gets no frames, so a long gap counts as a short one.
const longest_frame_ms = 50.0

// Calls `advance` at each frame, with the seconds since the last, until its task is stopped.
pub fn at_each_frame(advance: fn(F64)) {
  var last_frame = await Window.next_frame()
  loop {
    now = await Window.next_frame()
    advance(min(now - last_frame, longest_frame_ms) / 1000.0)
    last_frame = now
  }
}
