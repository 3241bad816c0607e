// The running order of the performance. She holds the rainbow for a moment, the hoops run back to
// where they began, she spins them up for one bar, and then she does the routine at full speed.
import ./scene { ease }

pub const seconds_a_beat = 0.32

const rewind_starts = 0.6
const rewind_ends = 1.5

// In four beats every hoop makes whole turns, so each starts the routine with its proper lean.
const count_in = 4.0

// The beat that's reached after `seconds`. It's negative in the count-in, and runs on in the
// finale.
pub fn beat_at(seconds: F64, sway_count: Int) -> F64 {
  if is_playing(seconds) { return (seconds - rewind_ends) / seconds_a_beat - count_in }
  F64(sway_count) * (1.0 - darkness_at(seconds))
}

pub fn is_playing(seconds: F64) -> Bool { seconds >= rewind_ends }

// The house lights go down during the rewind, from 0 to 1.
pub fn darkness_at(seconds: F64) -> F64 {
  ease((seconds - rewind_starts) / (rewind_ends - rewind_starts))
}
