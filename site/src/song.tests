// Which presses keep a beat, and what the pad and the table say of them.
import test_tabs { css, wait }
import ./helpers { SilentSpeaker, open_at_first_beat, thump, turn }
import ./music/speaker { Speaker }

with test_tabs, Speaker = SilentSpeaker {}

test "a tap and a lean each pass the cloth by one section, and a missed beat doesn't" {
  tab = open_at_first_beat()
  thump(tab, 80ms)
  expect tab.is_visible("Tapped")
  thump(tab, 400ms)
  expect tab.is_visible("Leaned")
  wait(880ms)
  expect tab.is_visible("Thump on the beat")
  expect turn(tab) == "rotate(60)"
}

test "a press of 250 ms is a tap, and one of 290 ms is a lean" {
  tab = open_at_first_beat()
  for _ in 0..3 {
    thump(tab, 250ms)
    expect tab.is_visible("Tapped")
    thump(tab, 290ms)
    expect tab.is_visible("Leaned")
  }

  expect turn(tab) == "rotate(180)"
}

test "a press that's off the beat says so, and passes nothing" {
  (delay, words) = each((300ms, "Too late"), (550ms, "Too early"))
  tab = open_at_first_beat()
  wait(delay)
  tab.press("space")
  expect tab.is_visible(words)
  wait(880ms)
  expect turn(tab) == "rotate(0)"
}

test "the table calls out a mistake, and is quiet while time is kept" {
  tab = open_at_first_beat()
  thump(tab, 80ms)
  expect tab.texts(css(".callout")) == []
  wait(300ms)
  tab.press("space")
  expect tab.texts(css(".callout")) == ["Too late"]
}

test "a missed beat is called out, even after tapping along with the count" {
  set_time_limit(120s)
  tab = open_at_first_beat()
  tab.set_frame_rate(2)
  for _ in 0..32 { thump(tab, 80ms) }

  // The second verse's beats last 860 ms.
  for _ in 0..4 {
    tab.press("space")
    wait(860ms)
  }

  wait(860ms)
  expect tab.texts(css(".pad strong, .callout")) == ["Thump on the beat", "Thump on the beat"]
}
