// The keys, the mouse and fingers, wherever the focus is.
import test_tabs { BrowserTab, css, open_tab, wait }
import ./helpers {
  SilentSpeaker, open_at_first_beat, players_pitches, shades, thump, turn, wait_for_count,
}
import ./music/speaker { Speaker }

with test_tabs, Speaker = SilentSpeaker {}

// `input` is "mouse", "finger" or a key.
fn hold(tab: BrowserTab, input: Str, held: Duration) {
  match input {
    "mouse" => {
      tab.hover(css(".scene"))
      tab.pointer_down()
    }
    "finger" => tab.finger_down("Thump", 30.0, 30.0)
    else => tab.key_down(input)
  }

  wait(held)
  match input {
    "mouse" => tab.pointer_up()
    "finger" => tab.finger_up()
    else => tab.key_up(input)
  }
}

// Checks what the pad says of a press, and how many have been heard, and waits for the next beat.
fn expect_kept(tab: BrowserTab, held: Duration, words: Str, heard: Int) {
  expect tab.texts(css(".pad strong")) == [words] and players_pitches().size == heard
  wait(880ms - held)
}

test "Enter goes on tapping and leaning after a click on the table" {
  tab = open_at_first_beat()
  tab.press("enter")
  expect_kept(tab, 0ms, "Tapped", 1)
  tab.click(css(".scene"))
  expect_kept(tab, 0ms, "Tapped", 2)
  hold(tab, "enter", 80ms)
  expect_kept(tab, 80ms, "Tapped", 3)
  hold(tab, "enter", 290ms)
  expect_kept(tab, 290ms, "Leaned", 4)
  expect turn(tab) == "rotate(120)"
}

test "every way of pressing gives the same strokes, wherever the last click was" {
  set_time_limit(240s)
  input = each("space", "enter", "mouse", "finger")
  tab = open_at_first_beat()
  places = [".pad", ".scene", "h1", ".needed", ".habits"]
  for place in places {
    // The click is between beats, and the beat before it is missed.
    wait(500ms)
    tab.click(css(place))
    wait(380ms)
    for (held, words) in [(200ms, "Tapped"), (290ms, "Leaned")] {
      earlier = players_pitches().size
      hold(tab, input, held)
      expect_kept(tab, held, words, earlier + 1)
    }
  }

  expect turn(tab) == "rotate({60 * places.size})"
}

test "a key that's kept down keeps one beat, and doesn't carry on when the circle waits" {
  set_time_limit(120s)
  key = each("space", "enter")
  tab = open_at_first_beat()
  if each(false, true) { tab.click(css("h1")) }
  tab.set_frame_rate(4)
  tab.key_down(key)
  for _ in 0..10 {
    wait(880ms)
    tab.key_repeat(key)
  }

  expect players_pitches().size == 1 and turn(tab) == "rotate(30)"
  expect tab.is_visible("The circle waits for you")
}

test "Enter works a button that has the focus, with no thump" {
  key = each("enter", "shift+enter")
  tab = open_at_first_beat()
  tab.press_in("Pause", key)
  expect tab.is_visible("The circle waits for you") and tab.is_focused("Carry on")
  tab.press(key)
  expect tab.is_visible("Ready… 1") and players_pitches().is_empty() and turn(tab) == "rotate(0)"
}

test "only the key that kept a beat decides whether it's a tap or a lean" {
  tab = open_at_first_beat()
  tab.key_down("space")
  wait(60ms)
  hold(tab, "enter", 40ms)
  wait(300ms)
  tab.key_up("space")
  expect_kept(tab, 400ms, "Leaned", 2)

  tab.key_down("enter")
  wait(60ms)
  tab.key_down("space")
  wait(40ms)
  tab.key_up("enter")
  wait(300ms)
  tab.key_up("space")
  expect_kept(tab, 400ms, "Tapped", 4)
  expect turn(tab) == "rotate(60)"
}

test "Escape changes nothing on the first screen" {
  tab = open_tab("/")
  offered = (tab.screen(), shades(tab))
  tab.press("escape")
  expect tab.is_visible("Take your seat") and (tab.screen(), shades(tab)) == offered
}

test "a second Escape leaves the song paused, and Space then carries on with no thump" {
  tab = open_at_first_beat()
  thump(tab, 80ms)
  for _ in 0..2 {
    tab.press("escape")
    expect tab.is_visible("The circle waits for you") and tab.is_focused("Carry on")
  }

  tab.press("space")
  expect tab.texts(css(".pad strong")) == ["Ready… 1"] and players_pitches().size == 1
  always(() => tab.attribute(css(".cloth"), "transform") == "rotate(30)", () => wait_for_count())
}

test "Space thumps even while Pause has the focus, and Enter works on the pad" {
  tab = open_at_first_beat()
  tab.press_in("Thump", "enter")
  wait(880ms)
  tab.focus("Pause")
  thump(tab, 80ms)
  expect turn(tab) == "rotate(60)" and tab.is_enabled("Pause")
}

test "a key that repeats keeps only one beat" {
  held = each("space", "enter")
  tab = open_at_first_beat()
  tab.key_down(held)
  for _ in 0..3 {
    wait(880ms)
    tab.key_repeat(held)
  }

  expect turn(tab) == "rotate(30)"
}

test "the mouse taps and leans, and its other button does neither" {
  tab = open_at_first_beat()
  for (held, words) in [(80ms, "Tapped"), (400ms, "Leaned")] {
    tab.hover(css(".scene"))
    tab.pointer_down()
    wait(held)
    tab.pointer_up()
    wait(880ms - held)
    expect tab.is_visible(words)
  }

  tab.right_click(css(".scene"))
  wait(880ms)
  expect turn(tab) == "rotate(60)"
}

test "a second finger doesn't cut a lean short" {
  tab = open_at_first_beat()
  tab.finger_down(css(".scene"), 0.0, 0.0)
  tab.finger_down("Thump", 30.0, 30.0, finger: 2)
  tab.finger_up(finger: 2)
  wait(400ms)
  expect tab.is_visible("Leaned")
}

test "a touch that's interrupted is a tap" {
  tab = open_at_first_beat()
  tab.finger_down("Thump", 30.0, 30.0)
  tab.cancel_touch()
  wait(400ms)
  expect tab.is_visible("Tapped")
}
