// What the page sounds like.
import test_tabs { wait }
import ./helpers { SilentSpeaker, open_at_first_beat, thump }
import ./music/score { Sound }

with test_tabs, Speaker = SilentSpeaker {}

fn heard() -> List<Sound> {
  Speaker.play.calls.flat_map(call => call.args.cues.map(cue => cue.sound))
}

fn players_pitches() -> List<Int> {
  heard().filter_map(sound => if sound is :thump(it) and it.place == 0 {
    some(it.tone.cents)
  } else {
    none
  })
}

test "every press is heard, and only a lean squeezes out water" {
  tab = open_at_first_beat()
  expect heard().count(sound => sound == :knock) == 4
  thump(tab, 80ms)
  thump(tab, 500ms)
  expect players_pitches().size == 2
  expect heard().count(sound => sound is :squeeze(_)) == 1
}

test "pausing silences the song" {
  tab = open_at_first_beat()
  (sounds, hushes) = (heard().size, Speaker.hush.calls.size)
  tab.click("Pause")
  wait(5s)
  expect (heard().size, Speaker.hush.calls.size) == (sounds, hushes + 1)
}
