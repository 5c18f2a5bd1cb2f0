import test_tabs { BrowserTab, css, open_tab, wait }
import ../helpers { SilentSpeaker, pitch_by_shade, players_pitches, shades }
import ../music/speaker { Speaker }

with test_tabs, Speaker = SilentSpeaker {}

const by_ear = "By ear alone, with no chalk marks"

test "slack and tight cloth can be heard before the song" {
  tab = open_tab("/")
  tab.click("Slack rings")
  tab.press_in("Tight thuds", "space")
  expect players_pitches() is [2500..=3000, 960]
}

test "the quick tweed is counted in at its own pace" {
  tab = open_tab("/")
  tab.click(css(".tweed", showing: "Minch"))
  expect tab.texts(css("[aria-pressed=true] span")) == ["Minch"]
  tab.click("Take your seat")
  wait(4 * 700ms + 240ms)
  tab.press("space")
  expect tab.is_visible("Tapped")
}

fn shade_count(tab: BrowserTab) -> Int { Set.of(shades(tab)).size }

test "each cloth that's offered is a new one" {
  tab = open_tab("/")
  first = shades(tab)
  tab.click(css(".tweed", showing: "Crotal"))
  expect shades(tab) != first
}

test "by ear, nothing shows which sections are slack" {
  tab = open_tab("/")
  expect tab.count(css(".mark")) == 12 and shade_count(tab) > 1
  tab.click(by_ear)
  expect tab.count(css(".mark")) == 0 and shade_count(tab) == 1
}

test "turning on \"By ear alone\" brings a new cloth of the same tweed, which turning it off shows" {
  tab = open_tab("/")
  tab.click(css(".tweed", showing: "Heather"))
  var seen: List<List<Text?>> = [shades(tab)]
  for _ in 0..2 {
    tab.click(by_ear)
    expect tab.texts(css("[aria-pressed=true] span")) == ["Heather"]
    tab.click("Slack rings")
    tab.click(by_ear)
    expect tab.count(css(".mark")) == 12 and not seen.has(shades(tab))
    seen.push(shades(tab))

    // It's the cloth that was heard, since its slackest section has that pitch.
    slackest = shades(tab).map(shade => pitch_by_shade(shade)).max()
    expect slackest == players_pitches().last()
  }
}
