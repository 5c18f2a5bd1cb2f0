// That a first song goes as README.md says, and that the page fits the screen.
import test_tabs { css, open_tab, wait }
import ./helpers { SilentSpeaker, is_slack, open_at_first_beat, open_page, sing_out, thump }

with test_tabs, Speaker = SilentSpeaker {}

test "README.md's first song begins as it says" {
  tab = open_page()
  tab.click("Take your seat")
  wait(240ms)
  for count in 1..=4 {
    expect tab.texts(css("h2, .pad strong")) == ["Verse 1: 8 lines", "Ready… {count}"]
    wait(880ms)
  }

  expect tab.texts(css(".gauge .in-hand")) == ["1"]
  thump(tab, 80ms)
  expect tab.is_visible("Tapped") and tab.texts(css(".gauge .in-hand")) == ["2"]
  thump(tab, 440ms)
  expect tab.is_visible("Leaned")
}

test "README.md's advice on the chalk earns five stars, in about a minute and a half" {
  set_time_limit(120s)
  tab = open_at_first_beat()
  began = Clock.now()
  _ = sing_out(tab, beat => is_slack(tab, (beat.number - 1) % 12))
  expect 75s <= Clock.now() - began <= 105s
  expect tab.is_visible("That'll do.")
  wait(3s)
  expect tab.name_of(css(".stars")) == "5 out of 5"
}

test "the table and the pad both fit a phone" {
  tab = open_tab("/")
  tab.resize(360, 740)
  expect not tab.overflows_horizontally(css("html"))
  tab.click("Take your seat")
  pad = tab.bounding_box("Thump")
  expect tab.bounding_box(css(".scene")).y >= 0.0 and pad.y + pad.height <= 740.0
  expect not tab.overflows_horizontally(css("html"))
}

test "the table comes back into view after a pause on a short phone" {
  tab = open_tab("/")
  tab.resize(375, 553)
  tab.click("Take your seat")
  tab.click("Pause")
  tab.click("Carry on")
  expect tab.bounding_box(css(".scene")).y >= 0.0
}

test "however the song is started, the whole table is in view, on any screen" {
  set_time_limit(120s)
  (width, height) = each((320, 568), (390, 664), (568, 320), (844, 340), (1280, 800))
  tab = open_tab("/")
  tab.set_frame_rate(2)
  tab.resize(width, height)
  for button in ["Take your seat", "Carry on", "Start over", "Take your seat"] {
    if tab.is_visible("Thump") { tab.press("escape") }
    wait(1500ms)
    tab.scroll_by(css("h1"), 0.0, 2000.0)
    tab.click(button)
    if tab.is_visible("Thump") {
      scene = tab.bounding_box(css(".scene"))
      expect scene.y >= 0.0 and scene.y + scene.height <= F64(height)
    }
  }
}
