import test_tabs { BrowserTab, css, open_tab, wait }
import ../helpers {
  SilentSpeaker, by_ear_switch, heard, open_page, pitch_by_shade, players_pitches, shades,
  start_song, thump, tweed_button,
}
import ../music/speaker { Speaker }
import ../rules/tweed { Tweed }

with test_tabs, Speaker = SilentSpeaker {}

test "slack and tight cloth can be heard before the song" {
  tab = open_tab("/")
  tab.click("Slack rings")
  tab.press_in("Tight thuds", "space")
  expect players_pitches() is [2500..=3000, 960]
}

test "the quick tweed is counted in at its own pace" {
  tab = open_page(tweed: :minch)
  expect tab.texts(css("[aria-pressed=true] span")) == ["Minch"]
  start_song(tab, tweed: :minch)
  tab.press("space")
  expect tab.is_visible("Tapped")
}

fn shade_count(tab: BrowserTab) -> Int { Set.of(shades(tab)).size }

test "each cloth that's offered is a new one" {
  tab = open_tab("/")
  first = shades(tab)
  tab.click(tweed_button(:crotal))
  expect shades(tab) != first
}

test "by ear, nothing shows which sections are slack" {
  tab = open_tab("/")
  expect tab.count(css(".mark")) == 12 and shade_count(tab) > 1
  tab.click(by_ear_switch)
  expect tab.count(css(".mark")) == 0 and shade_count(tab) == 1
}

test "turning on \"By ear alone\" brings a new cloth of the same tweed, which turning it off shows" {
  tab = open_page(tweed: :heather)
  var seen: List<List<Text?>> = [shades(tab)]
  for _ in 0..2 {
    tab.click(by_ear_switch)
    expect tab.texts(css("[aria-pressed=true] span")) == ["Heather"]
    tab.click("Slack rings")
    tab.click(by_ear_switch)
    expect tab.count(css(".mark")) == 12 and not seen.has(shades(tab))
    seen.push(shades(tab))

    // It's the cloth that was heard, since its slackest section has that pitch.
    slackest = shades(tab).map(shade => pitch_by_shade(shade)).max()
    expect slackest == players_pitches().last()
  }
}

test "a reload goes back to Crotal, with chalk" {
  tab = open_page(tweed: :minch, is_by_ear: true)
  expect tab.is_checked(by_ear_switch) and tab.count(css(".mark")) == 0
  tab.reload()
  expect tab.texts(css("[aria-pressed=true] span")) == ["Crotal"]
  expect not tab.is_checked(by_ear_switch) and tab.count(css(".mark")) == 12
}

type Step = switch | choose(Tweed) | start_over | lesson | reload
type Steps = List<Step> where it.size <= 6

// Adds each cloth that comes on show to `seen`.
fn take_step(tab: BrowserTab, step: Step, edit seen: List<List<Text?>>) {
  match step {
    :switch => tab.click(by_ear_switch)
    :choose(tweed) => tab.click(tweed_button(tweed))
    :reload => tab.reload()
    :start_over | :lesson => {
      tab.click(if step == :lesson { "Take a lesson" } else { "Take your seat" })
      seen.push(shades(tab))
      tab.press("escape")
      wait(1500ms)
      tab.click("Start over")
    }
  }

  seen.push(shades(tab))
}

// The cloth that's played is known by the thumps of its first beat.
test "a cloth that's played by ear has never been on show, and any other has" (
  steps: Steps,
  is_by_ear: Bool,
) {
  set_time_limit(120s)
  tab = open_tab("/")
  var seen: List<List<Text?>> = [shades(tab)]
  for step in steps { take_step(tab, step, edit seen) }
  if tab.is_checked(by_ear_switch) != is_by_ear { tab.click(by_ear_switch) }
  tab.set_frame_rate(2)
  tab.click("Take your seat")
  seen.push(shades(tab))
  wait(4 * 880ms + 500ms)
  thumps = heard().filter_map(sound => if sound is :thump(it) { some(it) } else { none })
  was_seen = seen.any(cloth => {
    thumps[..4].all(it => pitch_by_shade(cloth[(12 - it.place) % 12]) == it.tone.cents)
  })

  expect was_seen != is_by_ear
  expect tab.count(css(".mark")) == if is_by_ear { 0 } else { 12 }
}

test "the first screen says what the pats mean" {
  expect open_tab("/").has_text(css("dl"), "A rising pair means slack.")
}
