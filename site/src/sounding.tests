// Hearing a bolt at the measuring.
import test_tabs { BrowserTab, css, wait }
import ./helpers { SilentSpeaker, heard, lengths, open_at_first_beat, play_out, players_pitches }
import ./music/speaker { Speaker }

with test_tabs, Speaker = SilentSpeaker {}

test "the bolt can be heard from end to end, until another is begun" {
  set_time_limit(120s)
  tab = open_at_first_beat()
  play_out(tab, _ => true)
  (woven, waulked) = (lengths(tab, "woven"), lengths(tab, "waulked"))
  in_song = players_pitches().size

  tab.click("Hear it before")
  tab.click("Hear it now")
  wait(4s)
  tab.click("Hear it before")
  tab.click("Waulk another")
  wait(4s)
  expected = woven[..1] + waulked + woven[..1]
  expect players_pitches()[in_song..] == expected.map(length => 16 * (length - 540))
  expect tab.is_visible("Take your seat")
}

// The numbers of the sections that are lit, on the bolt off the loom and on the waulked one.
fn lit(tab: BrowserTab) -> (List<Text>, List<Text>) {
  (tab.texts(css(".woven .struck .number")), tab.texts(css(".waulked .struck .number")))
}

test "only the section that's being sounded is lit" {
  set_time_limit(120s)
  tab = open_at_first_beat()
  play_out(tab, _ => true)
  tab.click("Hear it now")
  wait(100ms)
  expect lit(tab) == ([], ["1"])
  wait(520ms)
  expect lit(tab) == ([], ["3"])
  tab.click("Hear it before")
  wait(100ms)
  expect lit(tab) == (["1"], [])
  wait(3200ms)
  expect lit(tab) == ([], [])
}

test "trying again stops a bolt that's sounding" {
  set_time_limit(240s)
  tab = open_at_first_beat()
  play_out(tab, _ => true)
  in_song = heard().size
  tab.click("Hear it before")
  wait(600ms)
  tab.click("Try this cloth again")
  wait(4s)
  expect heard().size == in_song + 3
}
