// Plays tones. It's a port so that tests can hear them.
import browser

pub data Tone {
  pitch: F64,
  // The pitch slides to this multiple of itself.
  slide: F64 = 1.0,
  seconds: F64,
  volume: F64,
  delay: F64 = 0.0,
  wave: OscillatorType = :sine,
}

pub port Speaker {
  // Whether the browser lets sound through. While it doesn't, it holds tones back to play later.
  is_awake() -> Bool

  // Asks it to, which it grants a moment later if the player has clicked, tapped or pressed a key.
  wake()
  play(tone: Tone)
}

// A browser allows sound only after a click or a key press, so this is made for the first tone.
var audio: AudioContext? = none

pub data WebAudio {}

pub WebAudio is Speaker {
  fn is_awake(self) -> Bool { audio_context()?.state == :running }

  fn wake(self) {
    if may_be_allowed() { resume() }
  }

  fn play(self, tone: Tone) {
    if audio_context() is some(context) { schedule(context, tone) }
  }
}

fn audio_context() -> AudioContext? {
  if @audio is none and window.supports("AudioContext") { @audio = AudioContext() }
  @audio
}

fn may_be_allowed() -> Bool {
  not window.navigator.supports("userActivation")
    or window.navigator.user_activation.has_been_active
}

// A request that's refused is never answered, so it mustn't hold up the next.
action resume() {
  restart if running

  context = audio_context() else return
  await context.resume() catch _ {}
}

fn schedule(context: AudioContext, tone: Tone) {
  start = context.current_time + tone.delay
  end = start + tone.seconds
  source = OscillatorNode(context, type: tone.wave)
  source.frequency.set_value_at_time(tone.pitch, start)
  source.frequency.exponential_ramp_to_value_at_time(tone.pitch * tone.slide, end)
  envelope = GainNode(context)
  envelope.gain.set_value_at_time(0.0, start)
  envelope.gain.linear_ramp_to_value_at_time(tone.volume, start + 0.008)
  envelope.gain.exponential_ramp_to_value_at_time(0.001, end)
  source.connect(envelope)
  envelope.connect(context.destination)
  source.start(start)
  source.stop(end)
}
