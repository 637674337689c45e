// A music box for the performance. It plays a bar at a time, so that it keeps step with the stage.
import browser

pub const bar_length = 1200ms
const beat_seconds = 0.4

// Pitches are MIDI's note numbers.
data Bar { bass: Int, chord: [Int; 2], tune: [Int; 3] }

const bars = [
  Bar { bass: 48, chord: [64, 67], tune: [76, 79, 84] },
  Bar { bass: 45, chord: [60, 64], tune: [83, 81, 76] },
  Bar { bass: 50, chord: [62, 65], tune: [77, 81, 86] },
  Bar { bass: 43, chord: [59, 65], tune: [84, 83, 79] },
  Bar { bass: 48, chord: [64, 67], tune: [76, 79, 88] },
  Bar { bass: 53, chord: [60, 65], tune: [86, 84, 81] },
  Bar { bass: 43, chord: [59, 65], tune: [79, 83, 86] },
  Bar { bass: 48, chord: [64, 67], tune: [84, 79, 72] },
]

// A browser allows sound only after a click, so this is made for the first note.
var audio: AudioContext? = none

pub fn play_bar(number: Int) {
  bar = bars[number % bars.size]
  chime(bar.bass, 0.0, 0.1)
  for beat, pitch in bar.tune {
    chime(pitch, F64(beat), 0.07)
    if beat > 0 {
      for harmony in bar.chord { chime(harmony, F64(beat), 0.03) }
    }
  }
}

pub fn play_ending() {
  for i, pitch in [48, 60, 64, 67, 72, 76, 79, 84] { chime(pitch, F64(i) * 0.6, 0.08) }
}

fn chime(pitch: Int, beats_from_now: F64, loudness: F64) {
  if @audio is none and window.supports("AudioContext") { @audio = AudioContext() }
  context = @audio else return
  start = context.current_time + beats_from_now * beat_seconds
  tone =
    OscillatorNode(context, frequency: 440.0 * (2.0).pow(F64(pitch - 69) / 12.0), type: :triangle)
  volume = GainNode(context)
  volume.gain.set_value_at_time(loudness, start)
  volume.gain.exponential_ramp_to_value_at_time(0.001, start + 1.2)
  tone.connect(volume)
  volume.connect(context.destination)
  tone.start(start)
  tone.stop(start + 1.2)
}
