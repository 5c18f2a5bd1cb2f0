// Trying a cloth again.
import test_tabs { BrowserTab, css, open_tab, wait }
import ./helpers {
  SilentSpeaker, figure, heard, lengths, open_at_first_beat, patted_lengths, play_out,
  players_pitches, shades, thump, turn,
}
import ./music/speaker { Speaker }
import ./rules/neighbors { Neighbor }

with test_tabs, Speaker = SilentSpeaker {}

const try_again = "Try this cloth again"
const same_cloth = "The same cloth again"
const by_ear = "By ear alone, with no chalk marks"

// Presses a button that starts a song, and waits for its first beat.
fn start(tab: BrowserTab, button: Str = "Take your seat", beat: Duration = 880ms) {
  tab.set_frame_rate(20)
  tab.click(button)
  wait(4 * beat + 240ms)
}

fn chalk(tab: BrowserTab) -> List<Text?> {
  List.filled_by(12, n => tab.attribute(css(".mark:nth-of-type({n + 1})"), "y2"))
}

fn is_slack(tab: BrowserTab, section: Int) -> Bool {
  tab.count(css(".mark.slack:nth-of-type({section + 1})")) == 1
}

fn spread(tab: BrowserTab) -> Int {
  waulked = lengths(tab, "waulked").sorted()
  waulked[11] - waulked[0]
}

fn last_try(tab: BrowserTab) -> Text? {
  if tab.texts(css("dt")).has("Last try") { figure(tab, "Last try") } else { none }
}

test "tapping every beat of the same cloth again gives the same sounds and the same bolt" {
  set_time_limit(240s)
  tab = open_tab("/")
  offered = (chalk(tab), shades(tab))
  expect not tab.is_visible(same_cloth)
  start(tab)
  play_out(tab, () => false)
  (woven, waulked) = (lengths(tab, "woven"), lengths(tab, "waulked"))
  (figures, sounds) = (tab.texts(css("dd")), heard())
  expect last_try(tab) is none

  tab.click(try_again)
  expect tab.is_visible(same_cloth) and tab.texts(css("[aria-pressed=true] span")) == ["Crotal"]
  expect (chalk(tab), shades(tab)) == offered
  expect turn(tab) == "rotate(0)" and tab.texts(css(".gauge .in-hand")) == ["1"]
  start(tab)
  play_out(tab, () => false)
  expect lengths(tab, "woven") == woven and lengths(tab, "waulked") == waulked
  expect tab.texts(css("dd"))[..figures.size] == figures and last_try(tab) == "{spread(tab)} mm"
  expect heard() == sounds + sounds
}

// How hard Effie has been heard to thump on each sung beat, which is one that Mòrag thumps on.
fn effies_forces() -> List<Int> {
  beats = Speaker.play.calls.map(call => call.args.cues.filter_map(cue => {
    :thump(it) = cue.sound else return none
    some(it)
  }))

  beats
    .filter(thumps => thumps.any(it => it.place == Neighbor.morag.place))
    .map(thumps => thumps.filter(it => it.place == Neighbor.effie.place).sum(it => Int(it.force)))
}

test "Effie sleeps, thumps and wallops on the same sung beats, when another try is played differently" {
  set_time_limit(240s)
  tab = open_at_first_beat()
  play_out(tab, () => false)
  first = effies_forces()
  tab.click(try_again)
  start(tab)
  var beats = 0
  play_out(tab, () => {
    beats += 1
    if beats == 3 { beats += 1 }
    beats % 5 == 0
  }, missed_beat: 3)

  second = effies_forces()[first.size..]
  expect figure(tab, "Beats kept") == "{second.size - 1} of {second.size}"
  expect figure(tab, "Leans") == "{second.size / 5}"
  shorter = min(first.size, second.size)
  expect first[..shorter] == second[..shorter] and Set.of(first[..shorter]) == Set.of([0, 1, 6])
}

test "each try is compared with the one just before, and the best of them is saved" {
  set_time_limit(480s)
  tab = open_tab("/")
  tab.click(css(".tweed", showing: "Heather"))
  var spreads = List<Int>()
  for plan in ["all", "slack", "all but one", "most slack"] {
    start(tab, beat: 780ms)
    var beats = 0
    play_out(tab, () => {
      beats += 1
      is_marked = is_slack(tab, (beats - 1) % 12)
      match plan {
        "all" => true
        "slack" => is_marked
        "all but one" => beats % 12 != 1
        else => is_marked != (beats % 7 == 0)
      }
    }, first_beat: 780ms)

    expect last_try(tab) == spreads.last().map(it => "{it} mm")
    spreads.push(spread(tab))
    tab.click(try_again)
  }

  expect Set.of(spreads).size == 4 and spreads.min() == spreads[1]
  expect tab.texts(css("[aria-pressed=true] :is(span, .best)"))
    == ["Heather", "best {spreads[1]} mm"]
}

test "another try starts from the first verse, and counts only its own strokes" {
  set_time_limit(240s)
  tab = open_at_first_beat()
  play_out(tab, () => true, misses: 3)
  expect figure(tab, "Leans") != "0" and figure(tab, "Leans on tight cloth") != "0"
  tab.click(try_again)
  tab.set_frame_rate(50)
  tab.click("Take your seat")
  expect tab.texts(css("h2")) == ["Verse 1: 8 lines"]
  wait(840ms)
  for count in 1..=3 {
    expect tab.texts(css(".callout")) == ["Ready… {count}"]
    wait(80ms)
    expect tab.texts(css(".callout")) == ["Ready… {count + 1}"]
    wait(800ms)
  }

  wait(280ms)
  earlier = players_pitches().size
  play_out(tab, () => false)
  beats = players_pitches().size - earlier
  expect figure(tab, "Beats kept") == "{beats} of {beats}"
  expect figure(tab, "Leans") == "0" and figure(tab, "Leans on tight cloth") == "0"
}

test "a lesson's cloth is tried again as an ordinary song" {
  set_time_limit(240s)
  tab = open_tab("/")
  start(tab, button: "Take a lesson")
  play_out(tab, () => true)
  (woven, earlier, pats) = (lengths(tab, "woven"), spread(tab), patted_lengths().size)
  tab.click(try_again)
  start(tab)
  play_out(tab, () => {
    expect tab.count(css(".mark")) == 12
    false
  })

  expect patted_lengths().size == pats and lengths(tab, "woven") == woven
  expect last_try(tab) == "{earlier} mm" and spread(tab) != earlier
  best = spread(tab)
  tab.click(try_again)
  expect tab.texts(css(".best")) == ["best {best} mm"]
  start(tab)
  always(() => tab.count(css(".remark")) == 0, () => thump(tab, 80ms))
  expect tab.is_visible("Tapped")
}

test "trying again stops a bolt that's sounding" {
  set_time_limit(240s)
  tab = open_at_first_beat()
  play_out(tab, () => true)
  in_song = heard().size
  tab.click("Hear it before")
  wait(600ms)
  tab.click(try_again)
  wait(4s)
  expect heard().size == in_song + 3
}

test "whatever brings a new cloth forgets the old one" {
  set_time_limit(240s)
  way = each("Crotal", "Minch", "lesson", "by ear", "Waulk another", "Start over", "reload")
  tab = open_at_first_beat()
  play_out(tab, () => true)
  forgotten = lengths(tab, "woven")
  tab.click(try_again)
  expect tab.is_visible(same_cloth)
  match way {
    "Crotal" | "Minch" => tab.click(css(".tweed", showing: way))
    "lesson" => start(tab, button: "Take a lesson")
    "by ear" => tab.click(by_ear)
    "Waulk another" => {
      start(tab)
      play_out(tab, () => true)
      tab.click("Waulk another")
    }
    "Start over" => {
      start(tab)
      thump(tab, 80ms)
      tab.press("escape")
      wait(1500ms)
      tab.click("Start over")
    }
    else => tab.reload()
  }

  expect not tab.is_visible(same_cloth)
  beat = if way == "Minch" { 700ms } else { 880ms }
  if way != "lesson" { start(tab, beat: beat) }
  play_out(tab, () => true, first_beat: beat)
  expect lengths(tab, "woven") != forgotten and last_try(tab) is none
}

test "a cloth that has been measured is tried again with chalk, and sets no best by ear" {
  set_time_limit(240s)
  tab = open_tab("/")
  tab.click(by_ear)
  is_lesson = each(false, true)
  start(tab, button: if is_lesson { "Take a lesson" } else { "Take your seat" })
  play_out(tab, () => false)
  (woven, earlier, pats) = (lengths(tab, "woven"), spread(tab), patted_lengths().size)
  tab.click(try_again)
  expect tab.is_visible(same_cloth) and not tab.is_checked(by_ear)
  start(tab)
  var beats = 0
  play_out(tab, () => {
    expect tab.count(css(".mark")) == 12
    beats += 1
    is_slack(tab, (beats - 1) % 12)
  })

  best = spread(tab)
  expect best < earlier and last_try(tab) == "{earlier} mm"
  expect lengths(tab, "woven") == woven and patted_lengths().size == pats
  tab.click(try_again)
  expect tab.texts(css(".best")) == ["best {best} mm"]
  tab.click(by_ear)
  expect tab.texts(css(".best")) == if is_lesson { [] } else { ["best {earlier} mm"] }
}
