// The sounds, which are all made from plain tones.
import storage
import ./speaker { Speaker, Tone }

// A pentatonic scale, in which any notes go together.
const bells = [523.25, 587.33, 659.25, 783.99, 880.0, 1046.5]

live muted = storage.slot("muted", false)
pub live is_on = not @muted.value

pub fn toggle() { @muted.set(@is_on) }

// Her left and right paws sound a little different.
pub fn step(count: Int) {
  play(Tone { pitch: 210.0 + F64(count % 2) * 35.0, slide: 0.6, seconds: 0.07, volume: 0.09 })
}

pub fn bump() {
  play(Tone { pitch: 130.0, slide: 0.55, seconds: 0.14, volume: 0.16, wave: :triangle })
}

pub fn undo() {
  play(Tone { pitch: 260.0, slide: 1.6, seconds: 0.08, volume: 0.06 })
}

// The more words are complete, the higher it rings.
pub fn word(complete: Int) { ring(min(complete, bells.size - 1), 0.1) }

pub fn win() {
  for i, bell in [0, 2, 3, 5] { ring(bell, 0.1 + F64(i) * 0.1) }
  for delay in [0.7, 0.9] {
    play(Tone { pitch: 620.0, slide: 0.45, seconds: 0.13, volume: 0.06, delay, wave: :sawtooth })
    play(Tone { pitch: 930.0, slide: 0.5, seconds: 0.1, volume: 0.1, delay, wave: :triangle })
  }
}

fn ring(bell: Int, delay: F64) {
  play(Tone { pitch: bells[bell], seconds: 0.7, volume: 0.12, delay })
  play(Tone { pitch: bells[bell] * 3.0, seconds: 0.25, volume: 0.025, delay })
}

pub fn play(tone: Tone) {
  // No tone is handed to a browser that would hold it back and play it late.
  claim before Speaker.play(_) { last Speaker.is_awake() returned true }

  if not @is_on { return }
  if Speaker.is_awake() { Speaker.play(tone) } else { Speaker.wake() }
}
