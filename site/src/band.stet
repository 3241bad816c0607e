// Plays notes, unless the player has turned the sound off.
import browser
import storage
import ./music { Note }

// This is a port so that a test can listen.
pub port Speaker {
  sound(note: Note)
}

pub data BrowserSpeaker {}

pub BrowserSpeaker is Speaker {
  fn sound(self, note: Note) { ring(note) }
}

// A browser allows sound only after a click or a key press, so this is made for the first note.
var audio: AudioContext? = none

live setting = storage.slot("sound", true)
pub live is_on = @setting.value

pub fn toggle() { @setting.set(not @is_on) }

pub fn play(notes: [Note]) {
  if not @is_on { return }
  for note in notes { Speaker.sound(note) }
}

fn ring(note: Note) {
  // A link's show begins before any press. The browser would hold its notes, and play them all at
  // once later.
  if window.supports("UserActivation") and not navigator.user_activation.has_been_active { return }
  if @audio is none and window.supports("AudioContext") { @audio = AudioContext() }
  context = @audio else return
  start = context.current_time + note.delay
  tone =
    OscillatorNode(context, frequency: 261.63 * (F64(note.pitch) / 12.0).exp2(), type: :triangle)
  volume = GainNode(context, gain: 0)
  volume.gain.set_value_at_time(0, start)
  volume.gain.linear_ramp_to_value_at_time(note.volume, start + 0.01)
  volume.gain.exponential_ramp_to_value_at_time(0.001, start + note.length)
  tone.connect(volume)
  volume.connect(context.destination)
  tone.start(start)
  tone.stop(start + note.length)
}
