import test_tabs { BrowserTab, css, open_tab, wait }
import ../helpers { SilentSpeaker, players_pitches, shades }
import ../music/speaker { Speaker }

with test_tabs, Speaker = SilentSpeaker {}

test "slack and tight cloth can be heard before the song" {
  tab = open_tab("/")
  tab.click("Slack rings")
  tab.press_in("Tight thuds", "space")
  expect players_pitches() is [2500..=3000, 960]
}

test "the quick tweed is counted in at its own pace" {
  tab = open_tab("/")
  tab.click(css(".tweed", showing: "Minch"))
  expect tab.texts(css("[aria-pressed=true] span")) == ["Minch"]
  tab.click("Take your seat")
  wait(4 * 700ms + 240ms)
  tab.press("space")
  expect tab.is_visible("Tapped")
}

fn shade_count(tab: BrowserTab) -> Int { Set.of(shades(tab)).size }

test "each cloth that's offered is a new one" {
  tab = open_tab("/")
  first = shades(tab)
  tab.click(css(".tweed", showing: "Crotal"))
  expect shades(tab) != first
}

test "by ear, nothing shows which sections are slack" {
  tab = open_tab("/")
  expect tab.count(css(".mark")) == 12 and shade_count(tab) > 1
  tab.click("By ear alone, with no chalk marks")
  expect tab.count(css(".mark")) == 0 and shade_count(tab) == 1
}
