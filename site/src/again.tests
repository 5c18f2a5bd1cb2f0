// Trying a cloth again.
import test_tabs { BrowserTab, css, wait }
import ./helpers {
  SilentSpeaker, by_ear_switch, figure, heard, is_slack, lengths, open_at_first_beat, open_page,
  patted_lengths, play_out, players_pitches, shades, spread, start_song, thump, turn, tweed_button,
}
import ./music/speaker { Speaker }
import ./rules/neighbors { Neighbor }
import ./rules/tweed { Tweed }

with test_tabs, Speaker = SilentSpeaker {}

const try_again = "Try this cloth again"
const same_cloth = "The same cloth again"

fn chalk(tab: BrowserTab) -> List<Text?> {
  List.filled_by(12, n => tab.attribute(css(".mark:nth-of-type({n + 1})"), "y2"))
}

fn last_try(tab: BrowserTab) -> Text? {
  if tab.texts(css("dt")).has("Last try") { figure(tab, "Last try") } else { none }
}

test "tapping every beat of the same cloth again gives the same sounds and the same bolt" {
  set_time_limit(240s)
  tab = open_page()
  offered = (chalk(tab), shades(tab))
  expect not tab.is_visible(same_cloth)
  start_song(tab)
  play_out(tab, _ => false)
  (woven, waulked) = (lengths(tab, "woven"), lengths(tab, "waulked"))
  (figures, sounds) = (tab.texts(css("dd")), heard())
  expect last_try(tab) is none

  tab.click(try_again)
  expect tab.is_visible(same_cloth) and tab.texts(css("[aria-pressed=true] span")) == ["Crotal"]
  expect (chalk(tab), shades(tab)) == offered
  expect turn(tab) == "rotate(0)" and tab.texts(css(".gauge .in-hand")) == ["1"]
  start_song(tab)
  play_out(tab, _ => false)
  expect lengths(tab, "woven") == woven and lengths(tab, "waulked") == waulked
  expect tab.texts(css("dd"))[..figures.size] == figures and last_try(tab) == "{spread(tab)} mm"
  expect heard() == sounds + sounds
}

// How hard Effie has been heard to thump on each sung beat, which is one that Mòrag thumps on.
fn effies_forces() -> List<Int> {
  beats = Speaker.play.calls.map(call => call.args.cues.filter_map(cue => {
    :thump(it) = cue.sound else return none
    some(it)
  }))

  beats
    .filter(thumps => thumps.any(it => it.place == Neighbor.morag.place))
    .map(thumps => thumps.filter(it => it.place == Neighbor.effie.place).sum(it => Int(it.force)))
}

test "Effie sleeps, thumps and wallops on the same sung beats, when another try is played differently" {
  set_time_limit(240s)
  tab = open_at_first_beat()
  play_out(tab, _ => false)
  first = effies_forces()
  tab.click(try_again)
  start_song(tab)
  play_out(tab, beat => beat.number % 5 == 0, misses: beat => beat.number == 3)

  second = effies_forces()[first.size..]
  expect figure(tab, "Beats kept") == "{second.size - 1} of {second.size}"
  expect figure(tab, "Leans") == "{second.size / 5}"
  shorter = min(first.size, second.size)
  expect first[..shorter] == second[..shorter] and Set.of(first[..shorter]) == Set.of([0, 1, 6])
}

test "each try is compared with the one just before, and the best of them is saved" {
  set_time_limit(480s)
  tab = open_page(tweed: :heather)
  var spreads = List<Int>()
  for plan in ["all", "slack", "all but one", "most slack"] {
    start_song(tab, tweed: :heather)
    play_out(tab, beat => {
      is_marked = is_slack(tab, (beat.number - 1) % 12)
      match plan {
        "all" => true
        "slack" => is_marked
        "all but one" => beat.number % 12 != 1
        else => is_marked != (beat.number % 7 == 0)
      }
    }, tweed: :heather)

    expect last_try(tab) == spreads.last().map(it => "{it} mm")
    spreads.push(spread(tab))
    tab.click(try_again)
  }

  expect Set.of(spreads).size == 4 and spreads.min() == spreads[1]
  expect tab.texts(css("[aria-pressed=true] :is(span, .best)"))
    == ["Heather", "best {spreads[1]} mm"]
}

test "another try starts from the first verse, and counts only its own strokes" {
  set_time_limit(240s)
  tab = open_at_first_beat()
  play_out(tab, _ => true, misses: beat => beat.in_verse <= 3)
  expect figure(tab, "Leans") != "0" and figure(tab, "Leans on tight cloth") != "0"
  tab.click(try_again)
  tab.set_frame_rate(50)
  tab.click("Take your seat")
  expect tab.texts(css("h2")) == ["Verse 1: 8 lines"]
  wait(840ms)
  for count in 1..=3 {
    expect tab.texts(css(".callout")) == ["Ready… {count}"]
    wait(80ms)
    expect tab.texts(css(".callout")) == ["Ready… {count + 1}"]
    wait(800ms)
  }

  wait(280ms)
  earlier = players_pitches().size
  play_out(tab, _ => false)
  beats = players_pitches().size - earlier
  expect figure(tab, "Beats kept") == "{beats} of {beats}"
  expect figure(tab, "Leans") == "0" and figure(tab, "Leans on tight cloth") == "0"
}

test "a lesson's cloth is tried again as an ordinary song" {
  set_time_limit(240s)
  tab = open_at_first_beat(is_lesson: true)
  play_out(tab, _ => true)
  (woven, earlier, pats) = (lengths(tab, "woven"), spread(tab), patted_lengths().size)
  tab.click(try_again)
  start_song(tab)
  play_out(tab, _ => {
    expect tab.count(css(".mark")) == 12
    false
  })

  expect patted_lengths().size == pats and lengths(tab, "woven") == woven
  expect last_try(tab) == "{earlier} mm" and spread(tab) != earlier
  best = spread(tab)
  tab.click(try_again)
  expect tab.texts(css(".best")) == ["best {best} mm"]
  start_song(tab)
  always(() => tab.count(css(".remark")) == 0, () => thump(tab, 80ms))
  expect tab.is_visible("Tapped")
}

test "whatever brings a new cloth forgets the old one" {
  set_time_limit(240s)
  way = each("Crotal", "Minch", "lesson", "by ear", "Waulk another", "Start over", "reload")
  tab = open_at_first_beat()
  play_out(tab, _ => true)
  forgotten = lengths(tab, "woven")
  tab.click(try_again)
  expect tab.is_visible(same_cloth)
  match way {
    "Crotal" => tab.click(tweed_button(:crotal))
    "Minch" => tab.click(tweed_button(:minch))
    "lesson" => start_song(tab, is_lesson: true)
    "by ear" => tab.click(by_ear_switch)
    "Waulk another" => {
      start_song(tab)
      play_out(tab, _ => true)
      tab.click("Waulk another")
    }
    "Start over" => {
      start_song(tab)
      thump(tab, 80ms)
      tab.press("escape")
      wait(1500ms)
      tab.click("Start over")
    }
    else => tab.reload()
  }

  expect not tab.is_visible(same_cloth)
  tweed: Tweed = if way == "Minch" { :minch } else { :crotal }
  if way != "lesson" { start_song(tab, tweed: tweed) }
  play_out(tab, _ => true, tweed: tweed)
  expect lengths(tab, "woven") != forgotten and last_try(tab) is none
}

test "a cloth that has been measured is tried again with chalk, and sets no best by ear" {
  set_time_limit(240s)
  is_lesson = each(false, true)
  tab = open_at_first_beat(is_by_ear: true, is_lesson: is_lesson)
  play_out(tab, _ => false)
  (woven, earlier, pats) = (lengths(tab, "woven"), spread(tab), patted_lengths().size)
  tab.click(try_again)
  expect tab.is_visible(same_cloth) and not tab.is_checked(by_ear_switch)
  start_song(tab)
  play_out(tab, beat => {
    expect tab.count(css(".mark")) == 12
    is_slack(tab, (beat.number - 1) % 12)
  })

  best = spread(tab)
  expect best < earlier and last_try(tab) == "{earlier} mm"
  expect lengths(tab, "woven") == woven and patted_lengths().size == pats
  tab.click(try_again)
  expect tab.texts(css(".best")) == ["best {best} mm"]
  tab.click(by_ear_switch)
  expect tab.texts(css(".best")) == if is_lesson { [] } else { ["best {earlier} mm"] }
}
