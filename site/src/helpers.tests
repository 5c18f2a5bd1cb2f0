// Steps that the page tests share. They're for Crotal, whose beats last 880 ms at first.
import test_tabs { BrowserTab, css, open_tab, wait }
import ./music/score { Cue, Sound }
import ./music/speaker { Speaker }

pub data SilentSpeaker {}

pub SilentSpeaker is Speaker {
  fn play(self, _cues: List<Cue>) {}
  fn hush(self) {}
  fn reported_delay_ms(self) -> Size { 0 }
}

// Waits out the leader's count, until the next beat lands.
pub fn wait_for_count() { wait(4 * 880ms + 240ms) }

pub fn open_at_first_beat() -> BrowserTab {
  tab = open_tab("/")
  tab.set_frame_rate(20)
  tab.click("Take your seat")
  wait_for_count()
  tab
}

// Holds Space for a while, and then waits for the next beat to land.
pub fn thump(tab: BrowserTab, held: Duration) {
  tab.key_down("space")
  wait(held)
  tab.key_up("space")
  wait(880ms - held)
}

// How the cloth is turned once it has come to rest. Each section is 30 degrees.
pub fn turn(tab: BrowserTab) -> Text? {
  wait(60ms)
  tab.attribute(css(".cloth"), "transform")
}

// The color of each section on the table.
pub fn shades(tab: BrowserTab) -> List<Text?> {
  List.filled_by(12, n => tab.attribute(css(".piece:nth-of-type({n + 1}) .dye"), "fill"))
}

// The pitch that goes with a color such as "hsl(22 56% 43.3%)". Its lightness runs from 20 to 52
// over 220 mm, and each millimeter is 16 cents.
pub fn pitch_by_shade(shade: Text?) -> Int {
  lightness = shade?.cut_last(' ').1?.strip_suffix("%)")?.to_float() else panic("it's a color")
  16 * ((220.0 * (lightness - 20.0) / 32.0).round().to_int() else panic("it's finite"))
}

// The length that's written on each section of the "woven" or the "waulked" bolt.
pub fn lengths(tab: BrowserTab, bolt: Str) -> List<Int> {
  tab.texts(css(".{bolt} .length")).filter_map(text => text.to_int())
}

// The figure that the measuring gives under this name.
pub fn figure(tab: BrowserTab, name: Str) -> Text {
  tab.texts(css("dd"))[tab.texts(css("dt")).find(name) else panic("there's such a figure")]
}

// The counts of mistakes that are written on each section of the waulked bolt.
pub fn mistakes(tab: BrowserTab) -> List<List<Text>> {
  List.filled_by(12, n => tab.texts(css(".waulked .piece:nth-of-type({n + 1}) .mistakes")))
}

pub fn heard() -> List<Sound> {
  Speaker.play.calls.flat_map(call => call.args.cues.map(cue => cue.sound))
}

// The lengths whose tones the pats have had.
pub fn patted_lengths() -> List<Int> {
  heard().filter_map(sound => if sound is :pat(it) { some(540 + it.cents / 16) } else { none })
}

pub fn players_pitches() -> List<Int> {
  heard().filter_map(sound => if sound is :thump(it) and it.place == 0 {
    some(it.tone.cents)
  } else {
    none
  })
}

// Plays from the first beat to the measuring. `leans` is asked as each thump is heard.
// `misses` is how many beats to let go by at the start of each verse, and `missed_beat` is one
// more, counting sung beats from 1. Another tweed needs its own `first_beat`.
pub fn play_out(
  tab: BrowserTab,
  leans: fn() -> Bool,
  misses: Int = 0,
  missed_beat: Int? = none,
  first_beat: Duration = 880ms,
) {
  sing_out(tab, leans, misses: misses, missed_beat: missed_beat, first_beat: first_beat)
  wait(3s)
}

// The same, but it stops just after the last beat.
pub fn sing_out(
  tab: BrowserTab,
  leans: fn() -> Bool,
  misses: Int = 0,
  missed_beat: Int? = none,
  first_beat: Duration = 880ms,
) {
  tab.set_frame_rate(4)
  var beat = first_beat, sung = 0
  while lines_announced(tab) is some(lines) {
    for in_verse in 0..4 * lines {
      sung += 1
      if in_verse < misses or sung == missed_beat {
        wait(beat)
        continue
      }

      tab.key_down("space")
      held = if leans() { 350ms } else { 50ms }
      wait(held)
      tab.key_up("space")
      wait(beat - held)
    }

    beat = max(beat - 20ms, 640ms)
    if lines_announced(tab) is not none { wait(4 * beat) }
  }
}

// Reads a heading such as "Verse 2: 6 lines".
fn lines_announced(tab: BrowserTab) -> Int? {
  heading = tab.texts(css("h2")).join("")
  (try (try heading.cut(':').1).strip_suffix(" lines")).trim().to_int()
}
