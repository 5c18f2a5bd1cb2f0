// What the page sounds like.
import test_tabs { wait }
import ./helpers { SilentSpeaker, heard, open_at_first_beat, players_pitches, thump }

with test_tabs, Speaker = SilentSpeaker {}

test "every press is heard, and only a lean squeezes out water" {
  tab = open_at_first_beat()
  expect heard().count(sound => sound == :knock) == 4
  thump(tab, 80ms)
  thump(tab, 500ms)
  expect players_pitches().size == 2
  expect heard().count(sound => sound is :squeeze(_)) == 1
}

test "pausing silences the song" {
  tab = open_at_first_beat()
  (sounds, hushes) = (heard().size, Speaker.hush.calls.size)
  tab.click("Pause")
  wait(5s)
  expect (heard().size, Speaker.hush.calls.size) == (sounds, hushes + 1)
}

test "a section that has just been leaned on sounds tighter at once" {
  tab = open_at_first_beat()
  tab.key_down("space")
  wait(300ms)
  tab.key_up("space")
  tab.press("space")
  expect players_pitches()[0] - players_pitches()[1] == 160
}
