// Steps that the page tests share. They're for Crotal's first verse, whose beats last 880 ms.
import test_tabs { BrowserTab, css, open_tab, wait }
import ./music/score { Cue }
import ./music/speaker { Speaker }

pub data SilentSpeaker {}

pub SilentSpeaker is Speaker {
  fn play(self, _cues: List<Cue>) {}
  fn hush(self) {}
}

// Waits out the leader's count, until the next beat lands.
pub fn wait_for_count() { wait(4 * 880ms + 240ms) }

pub fn open_at_first_beat() -> BrowserTab {
  tab = open_tab("/")
  tab.set_frame_rate(20)
  tab.click("Take your seat")
  wait_for_count()
  tab
}

// Holds Space for a while, and then waits for the next beat to land.
pub fn thump(tab: BrowserTab, held: Duration, beat: Duration = 880ms) {
  tab.key_down("space")
  wait(held)
  tab.key_up("space")
  wait(beat - held)
}

// How the cloth is turned once it has come to rest. Each section is 30 degrees.
pub fn turn(tab: BrowserTab) -> Text? {
  wait(60ms)
  tab.attribute(css(".cloth"), "transform")
}
