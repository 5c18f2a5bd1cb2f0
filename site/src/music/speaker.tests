import test_tabs { open_tab, wait }
import ../helpers { open_at_first_beat, thump }

// The other page tests have a silent speaker. These fail if Web Audio refuses a call.
test "a real browser plays every kind of sound, stops and starts again" with test_tabs {
  set_time_limit(120s)
  tab = open_at_first_beat()
  thump(tab, 400ms)
  expect tab.is_visible("Leaned")
  tab.click("Pause")
  tab.click("Carry on")
  wait(1s)
  expect tab.is_visible("Ready… 2")
}

// A reload pauses the song, and a page that's unloading can't reach a test's own speaker.
test "random clicks and keys don't break the page" with test_tabs {
  set_time_limit(120s)
  tab = open_tab("/")
  tab.set_frame_rate(4)
  tab.run_random_steps(40)
}
