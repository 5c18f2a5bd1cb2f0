// That the page fits the screen.
import test_tabs { css, open_tab, wait }
import ./helpers { SilentSpeaker }

with test_tabs, Speaker = SilentSpeaker {}

test "the table and the pad both fit a phone" {
  tab = open_tab("/")
  tab.resize(360, 740)
  expect not tab.overflows_horizontally(css("html"))
  tab.click("Take your seat")
  pad = tab.bounding_box("Thump")
  expect tab.bounding_box(css(".scene")).y >= 0.0 and pad.y + pad.height <= 740.0
  expect not tab.overflows_horizontally(css("html"))
}

test "the table comes back into view after a pause on a short phone" {
  tab = open_tab("/")
  tab.resize(375, 553)
  tab.click("Take your seat")
  tab.click("Pause")
  tab.click("Carry on")
  expect tab.bounding_box(css(".scene")).y >= 0.0
}

test "however the song is started, the whole table is in view, on any screen" {
  set_time_limit(120s)
  (width, height) = each((320, 568), (390, 664), (568, 320), (844, 340), (1280, 800))
  tab = open_tab("/")
  tab.set_frame_rate(2)
  tab.resize(width, height)
  for button in ["Take your seat", "Carry on", "Start over", "Take your seat"] {
    if tab.is_visible("Thump") { tab.press("escape") }
    wait(1500ms)
    tab.scroll_by(css("h1"), 0.0, 2000.0)
    tab.click(button)
    if tab.is_visible("Thump") {
      scene = tab.bounding_box(css(".scene"))
      expect scene.y >= 0.0 and scene.y + scene.height <= F64(height)
    }
  }
}
