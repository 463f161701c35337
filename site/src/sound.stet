// Thuds, bumps, and a walking tune that gets only as far as the herd does.
import browser
import storage
import ./rules/crossing { Noise }

// Each note is in semitones above the A below middle C, and lasts for this much of the trail.
const tune = [
  12, 15, 19, 19, 17, 19, 22, 19, 17, 15, 17, 19, 15, 12, 10, 12, 7, 10, 12, 15, 17, 15, 19, 17, 15,
  12, 15, 10, 7, 10, 12, 12,
]

const note_distance = 26.0

live setting = storage.slot("sound", true)
pub live is_on = @setting.value

// A browser allows sound only after a click or a key press, so this is made for the first note.
var audio: AudioContext? = none

pub fn toggle() { @setting.set(not @is_on) }

pub fn make(noise: Noise) {
  match noise {
    :landing => play(240.0, 90.0, 0.12, 0.22)
    :bump => play(120.0, 42.0, 0.3, 0.4)
  }
}

// The pitch of the note that starts between two places on the trail, if one does.
fn note_between(from: F64, to: F64) -> F64? {
  beat = (to / note_distance).floor()
  if beat == (from / note_distance).floor() { return none }
  semitones = tune[(beat.to_int_clamped(1, 100_000) - 1) % tune.size]
  220.0 * (F64(semitones) / 12.0).exp2()
}

expect note_between(25.0, 27.0) == 440.0
expect note_between(27.0, 51.0) is none
expect note_between(52.0, 52.0) is none

pub fn walk(from: F64, to: F64) {
  pitch = note_between(from, to) else return
  play(pitch, pitch, 0.6, 0.09)
  play(pitch * 2.005, pitch * 2.005, 0.25, 0.03)
}

// A resumed lob can land before anyone has pressed anything. The browser would hold those notes
// back, and sound them all together at the first press.
fn is_allowed() -> Bool {
  not window.supports("UserActivation") or navigator.user_activation.has_been_active
}

fn play(first_pitch: F64, last_pitch: F64, seconds: F64, loudness: F64) {
  if not @is_on or not is_allowed() { return }
  if @audio is none and window.supports("AudioContext") { @audio = AudioContext() }
  context = @audio else return
  now = context.current_time
  tone = OscillatorNode(context, type: :triangle)
  tone.frequency.set_value_at_time(first_pitch, now)
  tone.frequency.exponential_ramp_to_value_at_time(last_pitch, now + seconds)
  volume = GainNode(context)
  volume.gain.set_value_at_time(loudness, now)
  volume.gain.exponential_ramp_to_value_at_time(0.001, now + seconds)
  tone.connect(volume)
  volume.connect(context.destination)
  tone.start(now)
  tone.stop(now + seconds)
}
