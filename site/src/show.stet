// The running order of the performance. She holds the rainbow for a moment, the hoops run back to
// where they began, she spins them up for one bar, and then she does the routine at full speed.
import ./rules/routine { Routine }
import ./scene { Scene, ease }

pub const seconds_a_beat = 0.32

const rewind_starts = 0.6
const rewind_ends = 1.5

// In four beats every hoop makes whole turns, so each starts the routine with its proper lean.
const count_in = 4.0

// The beat that's reached after `seconds`. It's negative in the count-in, and runs on in the
// finale.
pub fn beat_at(seconds: F64, sway_count: Int) -> F64 {
  if is_playing(seconds) { return (seconds - rewind_ends) / seconds_a_beat - count_in }
  F64(sway_count) * (1.0 - darkness_at(seconds))
}

pub fn is_playing(seconds: F64) -> Bool { seconds >= rewind_ends }

// The house lights go down during the rewind, from 0 to 1.
pub fn darkness_at(seconds: F64) -> F64 {
  ease((seconds - rewind_starts) / (rewind_ends - rewind_starts))
}

// The frame at `time` into the performance. `seconds` is the decorations' own clock.
pub fn performance_scene(routine: Routine, time: F64, seconds: F64, is_calm: Bool) -> Scene {
  last = F64(routine.sways.size)
  beat = beat_at(time, routine.sways.size)
  var shown = Scene(routine, if is_calm { beat.clamp(0.0, last) } else { beat }, seconds)
  shown.darkness = darkness_at(time)
  if beat > last {
    // A calm finale skips ahead to when the confetti has settled.
    shown.finale_seconds = if is_calm { F64.infinity() } else { (beat - last) * seconds_a_beat }
  }

  shown
}
