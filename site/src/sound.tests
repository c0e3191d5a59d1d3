import test_tabs { wait }
import ./helpers { open_page, steer }

type FakeSpeaker {}

FakeSpeaker is Speaker {
  fn play(self, _tone: Tone) {}
}

with test_tabs, Speaker = FakeSpeaker {}

test "steps, bumps, undos, words and wins all make a sound, unless it's turned off" {
  wants_sound = each(true, false)
  tab = open_page("/?yard=1")
  if not wants_sound { tab.click("Sound") }
  for key in ["down", "up", "z", "up", "right", "up", "up", "up"] {
    before = Speaker.play.calls.size
    tab.press(key)
    wait(200ms)
    expect (Speaker.play.calls.size > before) == wants_sound
  }
}
