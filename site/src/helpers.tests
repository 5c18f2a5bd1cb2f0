// Steps that the page tests share. Unless they're given a tweed, they're for Crotal.
import test_tabs { BrowserTab, css, open_tab, wait }
import ./music/score { Cue, Sound }
import ./music/speaker { Speaker }
import ./rules/tweed { Tweed }
import ./rules/waulking { Stroke }

pub data SilentSpeaker {}

pub SilentSpeaker is Speaker {
  fn play(self, _cues: List<Cue>) {}
  fn hush(self) {}
  fn reported_delay_ms(self) -> Size { 0 }
}

pub const by_ear_switch = "By ear alone, with no chalk marks"

// The tests keep their own note of each tweed's pace, so that they'd notice a change in the game's.
table first_beat(tweed: Tweed) -> Duration {
  :crotal  => 880ms
  :heather => 780ms
  :minch   => 700ms
}

pub fn tweed_button(tweed: Tweed) -> Text { css(".tweed", showing: tweed.called) }

// Opens the first screen, and makes these choices on it.
pub fn open_page(tweed: Tweed? = none, is_by_ear: Bool = false) -> BrowserTab {
  tab = open_tab("/")
  tab.set_frame_rate(20)
  if tweed is some(chosen) { tab.click(tweed_button(chosen)) }
  if is_by_ear { tab.click(by_ear_switch) }
  tab
}

// Waits out the leader's count in the first verse, until the next beat lands.
pub fn wait_for_count(tweed: Tweed = :crotal) { wait(4 * first_beat(tweed) + 240ms) }

// Starts a song from the first screen, and waits for its first beat.
pub fn start_song(tab: BrowserTab, tweed: Tweed = :crotal, is_lesson: Bool = false) {
  tab.set_frame_rate(20)
  tab.click(if is_lesson { "Take a lesson" } else { "Take your seat" })
  wait_for_count(tweed: tweed)
}

pub fn open_at_first_beat(is_by_ear: Bool = false, is_lesson: Bool = false) -> BrowserTab {
  tab = open_page(is_by_ear: is_by_ear)
  start_song(tab, is_lesson: is_lesson)
  tab
}

// Holds Space for a while, and then waits for the next beat to land.
pub fn thump(tab: BrowserTab, held: Duration) {
  tab.key_down("space")
  wait(held)
  tab.key_up("space")
  wait(880ms - held)
}

// How the cloth is turned once it has come to rest. Each section is 30 degrees.
pub fn turn(tab: BrowserTab) -> Text? {
  wait(60ms)
  tab.attribute(css(".cloth"), "transform")
}

// The color of each section on the table.
pub fn shades(tab: BrowserTab) -> List<Text?> {
  List.filled_by(12, n => tab.attribute(css(".piece:nth-of-type({n + 1}) .dye"), "fill"))
}

// The pitch that goes with a color such as "hsl(22 56% 43.3%)". Its lightness runs from 20 to 52
// over 220 mm, and each millimeter is 16 cents.
pub fn pitch_by_shade(shade: Text?) -> Int {
  lightness = shade?.cut_last(' ').1?.strip_suffix("%)")?.to_float() else panic("it's a color")
  16 * ((220.0 * (lightness - 20.0) / 32.0).round().to_int() else panic("it's finite"))
}

// Whether the chalk mark of this section, counted from 0, stands above the line.
pub fn is_slack(tab: BrowserTab, section: Int) -> Bool {
  tab.count(css(".mark.slack:nth-of-type({section + 1})")) == 1
}

// The length that's written on each section of the "woven" or the "waulked" bolt.
pub fn lengths(tab: BrowserTab, bolt: Str) -> List<Int> {
  tab.texts(css(".{bolt} .length")).filter_map(text => text.to_int())
}

// A bolt's spread, worked out from those lengths.
pub fn spread(tab: BrowserTab, bolt: Str = "waulked") -> Int {
  ascending = lengths(tab, bolt).sorted()
  ascending[11] - ascending[0]
}

// The figure that the measuring gives under this name.
pub fn figure(tab: BrowserTab, name: Str) -> Text {
  tab.texts(css("dd"))[tab.texts(css("dt")).find(name) else panic("there's such a figure")]
}

// The counts of mistakes that are written on each section of the waulked bolt.
pub fn mistakes(tab: BrowserTab) -> List<List<Text>> {
  List.filled_by(12, n => tab.texts(css(".waulked .piece:nth-of-type({n + 1}) .mistakes")))
}

pub fn heard() -> List<Sound> {
  Speaker.play.calls.flat_map(call => call.args.cues.map(cue => cue.sound))
}

// The lengths whose tones the pats have had.
pub fn patted_lengths() -> List<Int> {
  heard().filter_map(sound => if sound is :pat(it) { some(540 + it.cents / 16) } else { none })
}

pub fn players_pitches() -> List<Int> {
  heard().filter_map(sound => if sound is :thump(it) and it.place == 0 {
    some(it.tone.cents)
  } else {
    none
  })
}

// A sung beat. Both count from 1, and `number` goes on through the whole song.
pub data Beat { number: Int, in_verse: Int }

pub fn no_beat(_beat: Beat) -> Bool { false }

// Plays from the first beat to the measuring. It lets each beat that `misses` picks go by, and asks
// `leans` about any other as its thump is heard.
pub fn play_out(
  tab: BrowserTab,
  leans: fn(Beat) -> Bool,
  misses: fn(Beat) -> Bool = no_beat,
  tweed: Tweed = :crotal,
) {
  _ = sing_out(tab, leans, misses: misses, tweed: tweed)
  wait(3s)
}

// The same, but it stops just after the last beat, and returns the strokes that it gave.
pub fn sing_out(
  tab: BrowserTab,
  leans: fn(Beat) -> Bool,
  misses: fn(Beat) -> Bool = no_beat,
  tweed: Tweed = :crotal,
) -> List<Stroke> {
  tab.set_frame_rate(4)
  var pace = first_beat(tweed), strokes = List<Stroke>()
  while lines_announced(tab) is some(lines) {
    for in_verse in 1..=4 * lines {
      beat = Beat { number: strokes.size + 1, in_verse }
      if misses(beat) {
        strokes.push(:miss)
        wait(pace)
        continue
      }

      tab.key_down("space")
      (stroke, held) = if leans(beat) { (Stroke.lean, 350ms) } else { (Stroke.tap, 50ms) }
      strokes.push(stroke)
      wait(held)
      tab.key_up("space")
      wait(pace - held)
    }

    pace = max(pace - 20ms, 640ms)
    if lines_announced(tab) is not none { wait(4 * pace) }
  }

  strokes
}

// Reads a heading such as "Verse 2: 6 lines".
fn lines_announced(tab: BrowserTab) -> Int? {
  heading = tab.texts(css("h2")).join("")
  (try (try heading.cut(':').1).strip_suffix(" lines")).trim().to_int()
}
