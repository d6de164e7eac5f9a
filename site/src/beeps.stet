// The radio's sounds, which are a few plain tones.
import browser
import storage

pub type Cue = order | refusal | sharing | delivery | win

// A browser allows sound only after a click or a key press, so this is made for the first tone.
var audio: AudioContext? = none

live setting = storage.slot("sound", false)
pub live is_on = @setting.value

pub fn toggle() { @setting.set(not @is_on) }

const seconds_a_note = 0.08

fn frequencies(cue: Cue) -> List<F64> {
  match cue {
    :order => [660.0, 880.0]
    :refusal => [196.0, 165.0]
    :sharing => [330.0, 392.0, 440.0]
    :delivery => [1047.0, 1319.0, 1568.0]
    :win => [392.0, 523.0, 659.0, 784.0, 659.0, 784.0, 1047.0]
  }
}

pub fn play(cue: Cue) {
  if not @is_on { return }
  if @audio is none and window.supports("AudioContext") { @audio = AudioContext() }
  context = @audio else return
  for i, frequency in frequencies(cue) {
    ring(context, frequency, context.current_time + F64(i) * seconds_a_note)
  }
}

fn ring(context: AudioContext, frequency: F64, start: F64) {
  end = start + 3.0 * seconds_a_note
  tone = OscillatorNode(context, frequency: frequency, type: :triangle)
  volume = GainNode(context)
  volume.gain.set_value_at_time(0.07, start)
  volume.gain.exponential_ramp_to_value_at_time(0.001, end)
  tone.connect(volume)
  volume.connect(context.destination)
  tone.start(start)
  tone.stop(end)
}
