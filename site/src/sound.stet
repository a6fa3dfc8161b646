// The hotel's sounds, which are made on the spot.
import browser
import storage
import ./reel { Motion }

live setting = storage.slot("sound", true)
pub live is_on = @setting.value

pub fn toggle() { @setting.set(not @is_on) }

pub fn wake() {
  if @is_on { Speaker.wake() }
}

// A chain climbs this pentatonic scale, a note for each door. The pitches are in hertz.
const scale = [261.6, 293.7, 329.6, 392.0, 440.0, 523.3, 587.3, 659.3, 784.0, 880.0]

pub fn play(motion: Motion) {
  match motion {
    :step(_) => ring(150.0, 0.05, loudness: 0.04)
    :turn(_, order, _) => ring(scale[order % scale.size], 0.45)
    :strain(_) => {
      ring(98.0, 0.35, loudness: 0.3)
      ring(104.0, 0.35, loudness: 0.3)
    }
    :ascent => {
      ring(1318.5, 1.2, loudness: 0.1)
      ring(1046.5, 1.6, loudness: 0.1, delay: 0.22)
    }
  }
}

fn ring(frequency: F64, seconds: F64, loudness: F64 = 0.14, delay: F64 = 0.0) {
  if @is_on { Speaker.ring(Note { frequency, seconds, loudness, delay }) }
}

pub data Note { frequency: F64, seconds: F64, loudness: F64, delay: F64 }

// The speaker is behind a port, so that a test can listen.
pub port Speaker {
  // A browser allows sound only once it has been started by a click or a key press.
  wake()
  ring(note: Note)
}

var audio: AudioContext? = none

pub data BrowserSpeaker {}

pub BrowserSpeaker is Speaker {
  fn wake(self) {
    if sound.audio is none and window.supports("AudioContext") { sound.audio = AudioContext() }
  }

  fn ring(self, note: Note) {
    context = sound.audio else return
    start = context.current_time + note.delay
    tone = OscillatorNode(context, frequency: note.frequency, type: :triangle)
    volume = GainNode(context)
    volume.gain.set_value_at_time(note.loudness, start)
    volume.gain.exponential_ramp_to_value_at_time(0.001, start + note.seconds)
    tone.connect(volume)
    volume.connect(context.destination)
    tone.start(start)
    tone.stop(start + note.seconds)
  }
}
