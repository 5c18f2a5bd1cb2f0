import test_tabs { css, open_tab, wait }
import ./helpers { SilentSpeaker, open_at_first_beat, thump, turn, wait_for_count }

with test_tabs, Speaker = SilentSpeaker {}

test "the cloth lies on the table with its sections in order" {
  tab = open_tab("/")
  expect tab.texts(css(".tag")).join(" ") == "1 2 3 4 5 6 7 8 9 10 11 12"

  // The second section and its number wait on the player's right.
  expect tab.attribute(css(".piece:nth-of-type(2)"), "transform") == "rotate(-30)"
  expect tab.texts(css(`.tag[transform^="rotate(-30)"]`)) == ["2"]
}

test "a tap and a lean each pass the cloth by one section, and a missed beat doesn't" {
  tab = open_at_first_beat()
  thump(tab, 80ms)
  expect tab.is_visible("Tapped")
  thump(tab, 400ms)
  expect tab.is_visible("Leaned")
  wait(880ms)
  expect tab.is_visible("Thump on the beat")
  expect turn(tab) == "rotate(60)"
}

test "a press that's off the beat says so, and passes nothing" {
  (delay, words) = each((300ms, "Too late"), (550ms, "Too early"))
  tab = open_at_first_beat()
  wait(delay)
  tab.press("space")
  expect tab.is_visible(words)
  wait(880ms)
  expect turn(tab) == "rotate(0)"
}

test "a key that repeats keeps only one beat" {
  held = each("space", "enter")
  tab = open_at_first_beat()
  tab.key_down(held)
  for _ in 0..3 {
    wait(880ms)
    tab.key_repeat(held)
  }

  expect turn(tab) == "rotate(30)"
}

test "a second finger doesn't cut a lean short" {
  tab = open_at_first_beat()
  tab.finger_down(css(".scene"), 0.0, 0.0)
  tab.finger_down("Thump", 30.0, 30.0, finger: 2)
  tab.finger_up(finger: 2)
  wait(400ms)
  expect tab.is_visible("Leaned")
}

test "a touch that's interrupted is a tap" {
  tab = open_at_first_beat()
  tab.finger_down("Thump", 30.0, 30.0)
  tab.cancel_touch()
  wait(400ms)
  expect tab.is_visible("Tapped")
}

test "pausing in the middle of a press keeps that beat, and carrying on counts in again" {
  tab = open_at_first_beat()
  tab.key_down("space")
  tab.press("escape")
  tab.key_up("space")
  wait(1m)
  expect turn(tab) == "rotate(30)"
  tab.click("Carry on")
  expect tab.is_visible("Ready… 1")
  wait_for_count()
  thump(tab, 80ms)
  expect turn(tab) == "rotate(60)"
}

test "the circle waits for a player who has stopped" {
  tab = open_at_first_beat()
  wait(7 * 880ms)
  expect not tab.is_visible("The circle waits for you")
  wait(880ms)
  expect tab.is_visible("The circle waits for you")
}

test "leaving the tab pauses the song, and starting over brings a fresh cloth" {
  tab = open_at_first_beat()
  thump(tab, 80ms)
  tab.hide()
  tab.show()
  wait(1500ms)
  tab.click("Start over")
  expect tab.is_visible("Take your seat") and turn(tab) == "rotate(0)"
}

test "a thump that's meant for the pad doesn't start over when the song has just paused" {
  set_time_limit(120s)
  tab = open_at_first_beat()
  thump(tab, 80ms)
  pad = tab.bounding_box("Thump")
  tab.point_at("Thump", 0.6 * pad.width, 0.7 * pad.height)
  tab.press("escape")
  wait(500ms)
  tab.pointer_down()
  tab.pointer_up()
  expect not tab.is_visible("Take your seat") and turn(tab) == "rotate(30)"
}

test "however the song pauses, nothing but carrying on can be pressed until the tapping stops" {
  way = each("Pause", "Escape", "leaving", "idling")
  tab = open_at_first_beat()
  match way {
    "Pause" => tab.click("Pause")
    "Escape" => tab.press("escape")
    "leaving" => {
      tab.hide()
      tab.show()
    }
    else => wait(8 * 880ms - 200ms)
  }

  wait(1400ms)
  expect tab.texts(css("button:enabled")) == ["Carry on"]
  wait(200ms)
  expect tab.texts(css("button:enabled")) == ["Carry on", "Start over"]
}

test "the syllables follow the song" {
  tab = open_at_first_beat()
  expect tab.texts(css(".syllables small, .syllables .current")) == ["Mòrag", "hì", "ri"]
  wait(5 * 880ms)
  expect tab.texts(css(".syllables small, .syllables .current")) == ["Everyone", "bhó", "ro"]
}

test "the chalk picks out the section that's in the player's hands" {
  tab = open_at_first_beat()
  for _ in 0..2 { thump(tab, 80ms) }
  wait(60ms)
  expect tab.texts(css(".gauge .in-hand")) == ["3"]
  expect tab.texts(css(`.tag[transform^="rotate(0)"]`)) == ["3"]
}

test "the table calls out a mistake, and is quiet while time is kept" {
  tab = open_at_first_beat()
  thump(tab, 80ms)
  expect tab.texts(css(".callout")) == []
  wait(300ms)
  tab.press("space")
  expect tab.texts(css(".callout")) == ["Too late"]
}

test "a missed beat is called out, even after tapping along with the count" {
  set_time_limit(120s)
  tab = open_at_first_beat()
  tab.set_frame_rate(2)
  for _ in 0..32 { thump(tab, 80ms) }

  // The second verse's beats last 860 ms.
  for _ in 0..4 {
    tab.press("space")
    wait(860ms)
  }

  wait(860ms)
  expect tab.texts(css(".pad strong, .callout")) == ["Thump on the beat", "Thump on the beat"]
}

test "the table and the pad both fit a phone" {
  tab = open_tab("/")
  tab.resize(360, 740)
  expect not tab.overflows_horizontally(css("html"))
  tab.click("Take your seat")
  pad = tab.bounding_box("Thump")
  expect tab.bounding_box(css(".scene")).y >= 0.0 and pad.y + pad.height <= 740.0
  expect not tab.overflows_horizontally(css("html"))
}

test "the table comes back into view after a pause on a short phone" {
  tab = open_tab("/")
  tab.resize(375, 553)
  tab.click("Take your seat")
  tab.click("Pause")
  tab.click("Carry on")
  expect tab.bounding_box(css(".scene")).y >= 0.0
}

test "however the song is started, the whole table is in view, on any screen" {
  set_time_limit(120s)
  (width, height) = each((320, 568), (390, 664), (568, 320), (844, 340), (1280, 800))
  tab = open_tab("/")
  tab.set_frame_rate(2)
  tab.resize(width, height)
  for button in ["Take your seat", "Carry on", "Start over", "Take your seat"] {
    if tab.is_visible("Thump") { tab.press("escape") }
    wait(1500ms)
    tab.scroll_by(css("h1"), 0.0, 2000.0)
    tab.click(button)
    if tab.is_visible("Thump") {
      scene = tab.bounding_box(css(".scene"))
      expect scene.y >= 0.0 and scene.y + scene.height <= F64(height)
    }
  }
}

test "the second verse has a line for each 15 cm that's said to be left" {
  tab = open_at_first_beat()
  tab.set_frame_rate(4)
  for _ in 0..32 { thump(tab, 400ms) }
  needed =
    tab.texts(css(".needed")).join("").cut(' ').0.to_int() else panic("it starts with a number")

  // Of about 120 cm, the leans have taken 32 and the neighbors about 22.
  expect 60 < needed <= 75
  expect tab.texts(css("h2")) == ["Verse 2: 5 lines"] and tab.count(css(".lines span")) == 5
}

test "Space thumps even while Pause has the focus, and Enter works on the pad" {
  tab = open_at_first_beat()
  tab.press_in("Thump", "enter")
  wait(880ms)
  tab.focus("Pause")
  thump(tab, 80ms)
  expect turn(tab) == "rotate(60)" and tab.is_enabled("Pause")
}

test "a press of 250 ms is a tap, and one of 290 ms is a lean" {
  tab = open_at_first_beat()
  for _ in 0..3 {
    thump(tab, 250ms)
    expect tab.is_visible("Tapped")
    thump(tab, 290ms)
    expect tab.is_visible("Leaned")
  }

  expect turn(tab) == "rotate(180)"
}

test "the mouse taps and leans, and its other button does neither" {
  tab = open_at_first_beat()
  for (held, words) in [(80ms, "Tapped"), (400ms, "Leaned")] {
    tab.hover(css(".scene"))
    tab.pointer_down()
    wait(held)
    tab.pointer_up()
    wait(880ms - held)
    expect tab.is_visible(words)
  }

  tab.right_click(css(".scene"))
  wait(880ms)
  expect turn(tab) == "rotate(60)"
}

test "carrying on after the circle has waited gives the player another eight beats" {
  tab = open_at_first_beat()
  wait(8 * 880ms)
  tab.click("Carry on")
  wait_for_count()
  wait(7 * 880ms)
  expect not tab.is_visible("The circle waits for you")
  wait(880ms)
  expect tab.is_visible("The circle waits for you")
}

test "late presses pass nothing, but the circle waits only once they've stopped" {
  set_time_limit(120s)
  tab = open_at_first_beat()
  for _ in 1..=12 {
    wait(300ms)
    tab.press("space")
    expect tab.texts(css(".pad strong")) == ["Too late"]
    wait(580ms)
    expect tab.attribute(css(".cloth"), "transform") == "rotate(0)"
  }

  // That was the thirteenth beat landing, and this is the nineteenth.
  wait(6 * 880ms)
  expect tab.texts(css(".pad strong")) == ["Thump on the beat"]
  wait(880ms)
  expect tab.is_visible("The circle waits for you") and turn(tab) == "rotate(0)"
}
