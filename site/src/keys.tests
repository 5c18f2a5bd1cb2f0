// Thumping with Space and Enter, wherever the focus is.
import test_tabs { BrowserTab, css, wait }
import ./helpers { SilentSpeaker, open_at_first_beat, players_pitches, turn }
import ./music/speaker { Speaker }

with test_tabs, Speaker = SilentSpeaker {}

fn hold(tab: BrowserTab, key: Str, held: Duration) {
  tab.key_down(key)
  wait(held)
  tab.key_up(key)
}

// Checks what the pad says of a press, and how many have been heard, and waits for the next beat.
fn expect_kept(tab: BrowserTab, held: Duration, words: Str, heard: Int) {
  expect tab.texts(css(".pad strong")) == [words] and players_pitches().size == heard
  wait(880ms - held)
}

test "Enter goes on tapping and leaning after a click on the table" {
  tab = open_at_first_beat()
  tab.press("enter")
  expect_kept(tab, 0ms, "Tapped", 1)
  tab.click(css(".scene"))
  expect_kept(tab, 0ms, "Tapped", 2)
  hold(tab, "enter", 80ms)
  expect_kept(tab, 80ms, "Tapped", 3)
  hold(tab, "enter", 290ms)
  expect_kept(tab, 290ms, "Leaned", 4)
  expect turn(tab) == "rotate(120)"
}
