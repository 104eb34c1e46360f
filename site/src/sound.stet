// A few synthesized sounds.
import browser
import ./saved

// A browser allows sound only after a click or a key press, so this is made for the first note.
var audio: AudioContext? = none

// A pentatonic scale, in hertz.
const scale = [523.25, 587.33, 659.25, 783.99, 880.0, 1046.5]

// Each letter of a word is a step higher.
pub fn tap(position: Int) { note(scale[position % scale.size], 0.12, volume: 0.08) }

pub fn refuse() { note(170.0, 0.18, slides_to: 130.0) }

// A thud, and then a clink as each tooth lands on the necklace.
pub fn chomp(teeth_shed: Int) {
  note(220.0, 0.22, delay: 0.1, slides_to: 45.0, volume: 0.4)
  for tooth in 0..teeth_shed {
    note(2.0 * scale[tooth % scale.size], 0.3, delay: 0.95 + 0.06 * F64(tooth), volume: 0.05)
  }
}

pub fn stuck() { note(300.0, 0.7, delay: 0.4, slides_to: 110.0) }

pub fn fanfare() {
  for beat, step in [0, 2, 3, 5] { note(scale[step], 0.6, delay: 1.3 + 0.12 * F64(beat)) }
}

fn note(pitch: F64, length: F64, delay: F64 = 0.0, slides_to: F64? = none, volume: F64 = 0.14) {
  if saved.is_muted { return }
  if @audio is none and window.supports("AudioContext") { @audio = AudioContext() }
  context = @audio else return
  start = context.current_time + delay
  tone = OscillatorNode(context, type: :triangle)
  tone.frequency.set_value_at_time(pitch, start)
  tone.frequency.exponential_ramp_to_value_at_time(slides_to else pitch, start + length)
  fade = GainNode(context)
  fade.gain.set_value_at_time(volume, start)
  fade.gain.exponential_ramp_to_value_at_time(0.001, start + length)
  tone.connect(fade)
  fade.connect(context.destination)
  tone.start(start)
  tone.stop(start + length)
}
