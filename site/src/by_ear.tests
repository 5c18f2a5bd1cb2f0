// Playing by the pats.
import random
import test_tabs { css, wait }
import ./helpers {
  SilentSpeaker, figure, heard, mistakes, open_at_first_beat, open_page, patted_lengths,
  players_pitches, thump,
}
import ./music/speaker { Speaker }
import ./rules/tweed { Tweed }

with test_tabs, Speaker = SilentSpeaker {}

test "a song with chalk has no pats" {
  tab = open_at_first_beat()
  thump(tab, 80ms)
  expect patted_lengths() == [] and heard().count(sound => sound == :knock) == 4
}

test "after a pause, the count's last beat pats the section that's now in the player's hands" {
  tab = open_at_first_beat(is_by_ear: true)
  tab.press("space")
  hushes = Speaker.hush.calls.size
  tab.press("escape")
  expect Speaker.hush.calls.size == hushes + 1 and patted_lengths().size == 4
  tab.click("Carry on")
  wait(3 * 880ms - 100ms)
  expect patted_lengths().size == 4
  wait(880ms)
  [_, first, average, second, later_average, in_hand] = patted_lengths() else panic("it has pats")
  expect in_hand == second and average - 2 <= later_average <= average
  wait(440ms)
  tab.press("space")
  expect players_pitches() == [first, second].map(length => 16 * (length - 540))
}

// Waits for the next beat to begin, and a little longer, by when it's in time to press.
fn wait_for_beat() {
  calls = Speaker.play.calls.size
  while Speaker.play.calls.size == calls { wait(100ms) }
  wait(100ms)
}

test "following the pats makes no mistake, despite misses and pauses" {
  set_time_limit(120s)
  tweed = each(Tweed.crotal, Tweed.heather, Tweed.minch)
  tab = open_page(tweed: tweed, is_by_ear: true)
  tab.click("Take your seat")
  tab.set_frame_rate(10)
  var dice = random.new(Int(tweed)), pats = List<Int>()
  while not tab.is_visible("That'll do.") {
    is_sung = not tab.has_text(css(".pad strong"), "Ready")
    if is_sung and dice.below(5) > 0 {
      tab.key_down("space")
      if pats[pats.size - 1] > pats[pats.size - 2] { wait(280ms) }
      tab.key_up("space")
    }

    if dice.below(30) == 0 {
      tab.press("escape")
      if not tab.is_visible("Carry on") { break }
      tab.click("Carry on")
    }

    // These are heard before the next beat is.
    pats = patted_lengths()
    wait_for_beat()
  }

  wait(3s)
  right = figure(tab, "Right choices").cut(' ').0.to_int() else panic("it starts with a number")
  expect right > 20 and figure(tab, "Right choices") == "{right} of {right}"
  expect figure(tab, "Leans on tight cloth") == "0" and figure(tab, "Taps on slack cloth") == "0"
  expect tab.is_visible("No section was misjudged.")
  expect mistakes(tab).all(signs => signs.is_empty())
}
