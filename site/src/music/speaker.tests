import test_tabs { wait }
import ../helpers { open_at_first_beat, thump }

// The other page tests have a silent speaker. This one fails if Web Audio refuses a call.
test "a real browser plays every kind of sound, stops and starts again" with test_tabs {
  set_time_limit(120s)
  tab = open_at_first_beat()
  thump(tab, 400ms)
  expect tab.is_visible("Leaned")
  tab.click("Pause")
  tab.click("Carry on")
  wait(1s)
  expect tab.is_visible("Ready… 2")
}
