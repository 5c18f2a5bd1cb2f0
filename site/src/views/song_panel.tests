// That what's beside the table follows the song, and takes no stray thump for a click.
import test_tabs { css, wait }
import ../helpers { SilentSpeaker, open_at_first_beat, thump, turn }
import ../music/speaker { Speaker }

with test_tabs, Speaker = SilentSpeaker {}

test "the syllables follow the song" {
  tab = open_at_first_beat()
  expect tab.texts(css(".syllables small, .syllables .current")) == ["Mòrag", "hì", "ri"]
  wait(5 * 880ms)
  expect tab.texts(css(".syllables small, .syllables .current")) == ["Everyone", "bhó", "ro"]
}

test "the second verse has a line for each 15 cm that's said to be left" {
  tab = open_at_first_beat()
  tab.set_frame_rate(4)
  for _ in 0..32 { thump(tab, 400ms) }
  needed =
    tab.texts(css(".needed")).join("").cut(' ').0.to_int() else panic("it starts with a number")

  // Of about 120 cm, the leans have taken 32 and the neighbors about 22.
  expect 60 < needed <= 75
  expect tab.texts(css("h2")) == ["Verse 2: 5 lines"] and tab.count(css(".lines span")) == 5
}

test "a thump that's meant for the pad doesn't start over when the song has just paused" {
  set_time_limit(120s)
  tab = open_at_first_beat()
  thump(tab, 80ms)
  pad = tab.bounding_box("Thump")
  tab.point_at("Thump", 0.6 * pad.width, 0.7 * pad.height)
  tab.press("escape")
  wait(500ms)
  tab.pointer_down()
  tab.pointer_up()
  expect not tab.is_visible("Take your seat") and turn(tab) == "rotate(30)"
}

test "however the song pauses, nothing but carrying on can be pressed until the tapping stops" {
  way = each("Pause", "Escape", "leaving", "idling")
  tab = open_at_first_beat()
  match way {
    "Pause" => tab.click("Pause")
    "Escape" => tab.press("escape")
    "leaving" => {
      tab.hide()
      tab.show()
    }
    else => wait(8 * 880ms - 200ms)
  }

  wait(1400ms)
  expect tab.texts(css("button:enabled")) == ["Carry on"]
  wait(200ms)
  expect tab.texts(css("button:enabled")) == ["Carry on", "Start over"]
}
