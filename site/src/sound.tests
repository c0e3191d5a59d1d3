import test_tabs { wait }
import ./helpers { open_page, steer }

type FakeSpeaker { is_allowed: Bool = true }

FakeSpeaker is Speaker {
  fn is_awake(self) -> Bool { @is_allowed }
  fn wake(self) {}
  fn play(self, _tone: Tone) {}
}

with test_tabs, Speaker = FakeSpeaker {}

test "steps, bumps, undos, words and wins all make a sound, unless it's turned off" {
  wants_sound = each(true, false)
  tab = open_page("/?yard=1")
  if not wants_sound { tab.click("Sound") }
  for key in ["down", "up", "z", "up", "right", "up", "up", "up"] {
    before = Speaker.play.calls.size
    tab.press(key)
    wait(200ms)
    expect (Speaker.play.calls.size > before) == wants_sound
  }
}

// A phone allows no sound until a finger has been lifted, so this is how a first drag goes.
test "steps that are taken before the browser allows sound aren't saved up"
    with Speaker = FakeSpeaker { is_allowed: false } {
  steer(open_page("/?yard=1"), "URUUU")
  expect Speaker.play.calls.size == 0 and Speaker.wake.calls.size > 0
}
