// Turns the page's times, which have fractions, into the whole milliseconds that a session counts.

// However long the page has stalled, the song makes up no more than this.
const longest_gap_ms = 1000

// `reached` is the page's time that the song has been brought up to. It's none until the first
// frame or press, from which the song is timed.
pub type FrameClock { reached: F64? = none }

pub fn FrameClock.new() -> FrameClock { FrameClock {} }

// Moves on to this time, unless it has gone by, and returns how far the song should advance.
pub fn FrameClock.move_to(edit self, time: F64) -> Size {
  since = @reached else time
  ms = (time - since).to_int_clamped(0, longest_gap_ms)

  // A fraction that's left over is carried to the next call, so that the song doesn't drift. More
  // than a millisecond is left only after a stall, and is dropped, or the song would race after it.
  @reached = max(since + F64(ms), time - 1.0)
  ms
}

// How far the frames have run ahead of an event. A touch is usually a frame or two behind them.
pub fn FrameClock.lag_of(self, time: F64) -> Size {
  ((@reached else time) - time).to_int_clamped(0, longest_gap_ms)
}
