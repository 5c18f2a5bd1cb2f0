// Pausing, carrying on, starting over and coming to the end of a song.
import test_tabs { css, wait }
import ./helpers {
  SilentSpeaker, by_ear_switch, open_at_first_beat, sing_out, spread, thump, turn, wait_for_count,
}
import ./music/speaker { Speaker }

with test_tabs, Speaker = SilentSpeaker {}

test "pausing in the middle of a press keeps that beat, and carrying on counts in again" {
  tab = open_at_first_beat()
  tab.key_down("space")
  tab.press("escape")
  tab.key_up("space")
  wait(1m)
  expect turn(tab) == "rotate(30)"
  tab.click("Carry on")
  expect tab.is_visible("Ready… 1")
  wait_for_count()
  thump(tab, 80ms)
  expect turn(tab) == "rotate(60)"
}

test "leaving the tab pauses the song, and starting over brings a fresh cloth" {
  tab = open_at_first_beat()
  thump(tab, 80ms)
  tab.hide()
  tab.show()
  wait(1500ms)
  tab.click("Start over")
  expect tab.is_visible("Take your seat") and turn(tab) == "rotate(0)"
}

test "the circle waits for a player who has stopped" {
  tab = open_at_first_beat()
  wait(7 * 880ms)
  expect not tab.is_visible("The circle waits for you")
  wait(880ms)
  expect tab.is_visible("The circle waits for you")
}

test "carrying on after the circle has waited gives the player another eight beats" {
  tab = open_at_first_beat()
  wait(8 * 880ms)
  tab.click("Carry on")
  wait_for_count()
  wait(7 * 880ms)
  expect not tab.is_visible("The circle waits for you")
  wait(880ms)
  expect tab.is_visible("The circle waits for you")
}

test "late presses pass nothing, but the circle waits only once they've stopped" {
  set_time_limit(120s)
  tab = open_at_first_beat()
  for _ in 1..=12 {
    wait(300ms)
    tab.press("space")
    expect tab.texts(css(".pad strong")) == ["Too late"]
    wait(580ms)
    expect tab.attribute(css(".cloth"), "transform") == "rotate(0)"
  }

  // That was the thirteenth beat landing, and this is the nineteenth.
  wait(6 * 880ms)
  expect tab.texts(css(".pad strong")) == ["Thump on the beat"]
  wait(880ms)
  expect tab.is_visible("The circle waits for you") and turn(tab) == "rotate(0)"
}

test "Escape at the song's end brings the measuring at once, and saves a best unless it's a lesson" {
  set_time_limit(120s)
  is_lesson = each(false, true)
  tab = open_at_first_beat(is_by_ear: is_lesson, is_lesson: is_lesson)
  _ = sing_out(tab, _ => true)
  expect tab.texts(css("h2, .needed, .pad strong"))
    == ["That'll do.", "Mòrag is unpicking the seam.", "Hands off"]

  tab.press("escape")
  (measuring, best) = (tab.screen(), spread(tab))
  tab.press("escape")
  expect tab.screen() == measuring

  tab.click("Waulk another")
  expect tab.texts(css(".best")) == if is_lesson { [] } else { ["best {best} mm"] }
  expect (tab.stored(:local, "bests") is none) == is_lesson
  expect tab.is_checked(by_ear_switch) == is_lesson
}
