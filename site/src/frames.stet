// The clock that animations run by.

// Calls `advance` with the seconds that each frame took, until it returns false.
pub fn animate(advance: fn(F64) -> Bool) {
  var last_frame = await Window.next_frame()
  loop {
    now = await Window.next_frame()

    // A hidden tab gets no frames, so a long gap counts as a short one.
    if not advance(min(now - last_frame, 500.0) / 1000.0) { return }
    last_frame = now
  }
}
