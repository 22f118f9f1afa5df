// The ropes twang, and the lights come on to a few notes.
import browser
import storage

live muting = storage.slot("muted", false)
pub live is_muted = @muting.value

// A browser allows sound only after a click or a key press, so this is made for the first note.
var audio: AudioContext? = none

pub fn toggle() { @muting.set(not @is_muted) }

// The tighter the rope, the higher the note. `strain` is 1 at a rope's limit.
pub fn twang(strain: F64) {
  pluck(120.0 + 180.0 * strain, delay: 0.0, seconds: 0.5)
  pluck(180.0 + 270.0 * strain, delay: 0.05, seconds: 0.4)
}

pub fn creak() {
  for i in 0..4 {
    pluck(130.0 - 9.0 * F64(i), delay: 0.045 * F64(i), seconds: 0.12)
  }
}

pub fn chime() {
  for i, pitch in [392.0, 493.9, 587.3, 784.0, 987.8] {
    pluck(pitch, delay: 0.13 * F64(i), seconds: 1.3)
  }
}

fn pluck(frequency: F64, delay: F64, seconds: F64) {
  if not @is_muted { Speaker.play(frequency, delay, seconds) }
}

// A test can't hear the browser, so it puts its own speaker in this one's place.
pub port Speaker {
  play(frequency: F64, delay: F64, seconds: F64)
}

pub data BrowserSpeaker {}

pub BrowserSpeaker is Speaker {
  fn play(self, frequency: F64, delay: F64, seconds: F64) {
    if sound.audio is none and window.supports("AudioContext") { sound.audio = AudioContext() }
    context = sound.audio else return

    start = context.current_time + delay
    tone = OscillatorNode(context, frequency: frequency, type: :triangle)
    volume = GainNode(context)
    volume.gain.set_value_at_time(0.12, start)
    volume.gain.exponential_ramp_to_value_at_time(0.001, start + seconds)
    tone.connect(volume)
    volume.connect(context.destination)
    tone.start(start)
    tone.stop(start + seconds)
  }
}
