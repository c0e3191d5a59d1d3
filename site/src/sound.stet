// The sounds, which are all made from plain tones.
import browser
import storage

// A pentatonic scale, in which any notes go together.
const bells = [523.25, 587.33, 659.25, 783.99, 880.0, 1046.5]

live muted = storage.slot("muted", false)
pub live is_on = not @muted.value

// A browser allows sound only after a click or a key press, so this is made for the first tone.
var audio: AudioContext? = none

data Tone {
  pitch: F64,
  // The pitch slides to this multiple of itself.
  slide: F64 = 1.0,
  seconds: F64,
  volume: F64,
  delay: F64 = 0.0,
  wave: OscillatorType = :sine,
}

pub fn toggle() { @muted.set(@is_on) }

// Her left and right paws sound a little different.
pub fn step(count: Int) {
  play(Tone { pitch: 210.0 + F64(count % 2) * 35.0, slide: 0.6, seconds: 0.07, volume: 0.09 })
}

pub fn bump() {
  play(Tone { pitch: 130.0, slide: 0.55, seconds: 0.14, volume: 0.16, wave: :triangle })
}

pub fn undo() {
  play(Tone { pitch: 260.0, slide: 1.6, seconds: 0.08, volume: 0.06 })
}

// The more words are complete, the higher it rings.
pub fn word(complete: Int) { ring(min(complete, bells.size - 1), 0.1) }

pub fn win() {
  for i, bell in [0, 2, 3, 5] { ring(bell, 0.1 + F64(i) * 0.1) }
  for delay in [0.7, 0.9] {
    play(Tone { pitch: 620.0, slide: 0.45, seconds: 0.13, volume: 0.06, delay, wave: :sawtooth })
    play(Tone { pitch: 930.0, slide: 0.5, seconds: 0.1, volume: 0.1, delay, wave: :triangle })
  }
}

fn ring(bell: Int, delay: F64) {
  play(Tone { pitch: bells[bell], seconds: 0.7, volume: 0.12, delay })
  play(Tone { pitch: bells[bell] * 3.0, seconds: 0.25, volume: 0.025, delay })
}

fn play(tone: Tone) {
  if not @is_on { return }
  if @audio is none and window.supports("AudioContext") { @audio = AudioContext() }
  context = @audio else return
  start = context.current_time + tone.delay
  end = start + tone.seconds
  source = OscillatorNode(context, type: tone.wave)
  source.frequency.set_value_at_time(tone.pitch, start)
  source.frequency.exponential_ramp_to_value_at_time(tone.pitch * tone.slide, end)
  envelope = GainNode(context)
  envelope.gain.set_value_at_time(0.0, start)
  envelope.gain.linear_ramp_to_value_at_time(tone.volume, start + 0.008)
  envelope.gain.exponential_ramp_to_value_at_time(0.001, end)
  source.connect(envelope)
  envelope.connect(context.destination)
  source.start(start)
  source.stop(end)
}
