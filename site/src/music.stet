// What the band plays. A hoop chimes as it climbs, at a pitch that's set by its height, so each
// routine has a tune of its own.
import ./rules/routine { Routine }
import ./show { seconds_a_beat }

// `pitch` is in semitones above middle C, and the times are in seconds.
pub data Note { pitch: Int, delay: F64 = 0.0, length: F64 = 0.5, volume: F64 = 0.08 }

// Any of these notes sound well together.
const pentatonic = [0, 2, 4, 7, 9]

pub const clatter: List<Note> = [
  Note { pitch: -6, length: 0.12, volume: 0.2 },
  Note { pitch: -11, delay: 0.09, length: 0.2, volume: 0.2 },
]

fn pitch_at(height: Int) -> Int { 12 * (height / 5) + pentatonic[height % 5] }

pub fn for_sway(routine: Routine, index: Int) -> List<Note> {
  var reached = List<Int>()
  for place, hoop in routine.poses[index + 1].hoops {
    if hoop.height > routine.poses[index].hoops[place].height { reached.push(hoop.height) }
  }

  var notes: List<Note> = [oom(index)]
  for i, height in reached.sorted() {
    notes.push(Note { pitch: pitch_at(height), delay: seconds_a_beat * F64(i) / F64(reached.size) })
  }

  notes
}

// The count-in's beats are negative. After the last sway there's a fanfare, and then quiet.
pub fn for_show(routine: Routine, beat: Int) -> List<Note> {
  if beat < 0 { return pah() + [oom(beat)] }
  if beat < routine.sways.size { return pah() + for_sway(routine, beat) }
  if beat == routine.sways.size { fanfare() } else { [] }
}

fn oom(beat: Int) -> Note {
  Note { pitch: if beat % 2 == 0 { -12 } else { -17 }, length: 0.3, volume: 0.2 }
}

fn pah() -> List<Note> { chord([0, 4, 7], seconds_a_beat / 2.0, 0.14) }

fn fanfare() -> List<Note> {
  chord([-5, 7, 11, 14], 0.0, 0.2) + chord([-12, 0, 12, 16, 19, 24], 0.18, 2.2)
}

fn chord(pitches: [Int], delay: F64, length: F64) -> List<Note> {
  pitches.map(pitch => Note { pitch, delay, length, volume: 0.06 })
}
