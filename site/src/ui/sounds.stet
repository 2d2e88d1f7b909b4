// The game's sounds, which are made as they're needed.
import browser
import storage

// Each caught stone rings one step further up a pentatonic scale.
const scale = [392.0, 440.0, 523.25, 587.33, 659.25, 783.99, 880.0, 1046.5]

pub type Sound = caught(count: Int) | refused | bound | flood | hatched | lost

live saved_choice = storage.slot("is-sound-on", true)
pub live is_on = @saved_choice.value

// A browser allows sound only after a click or a key press, so this is made for the first note.
var audio: AudioContext? = none

pub fn toggle() { @saved_choice.set(not @is_on) }

pub fn play(sound: Sound) {
  if not @is_on { return }
  if @audio is none and window.supports("AudioContext") { @audio = AudioContext() }
  context = @audio else return
  match sound {
    :caught(count) => ring(context, [scale[(count - 1) % scale.size]], 0.25)
    :refused => ring(context, [174.6, 164.8], 0.14)
    :bound => ring(context, [523.25, 659.25, 783.99], 0.7)
    :flood => ring(context, [110.0, 82.4, 87.3, 65.4, 69.3], 2.6)
    :hatched => ring(context, scale, 1.8)
    :lost => ring(context, [329.6, 261.6, 220.0], 1.6)
  }
}

// Plays the notes one after another. Each takes `seconds` to die away.
fn ring(context: AudioContext, frequencies: [F64], seconds: F64) {
  for i, frequency in frequencies {
    start = context.current_time + F64(i) * seconds / 10.0
    tone = OscillatorNode(context, frequency: frequency, type: :triangle)
    volume = GainNode(context)
    volume.gain.set_value_at_time(0.0, start)
    volume.gain.linear_ramp_to_value_at_time(0.11, start + 0.01)
    volume.gain.exponential_ramp_to_value_at_time(0.001, start + seconds)
    tone.connect(volume)
    volume.connect(context.destination)
    tone.start(start)
    tone.stop(start + seconds)
  }
}
