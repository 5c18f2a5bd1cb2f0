import test_tabs { css }
import ./helpers { SilentSpeaker, open_at_first_beat, play_out }
import ./music/speaker { Speaker }

with test_tabs, Speaker = SilentSpeaker {}

test "only a more even bolt replaces a best, and playing by ear has bests of its own" {
  set_time_limit(120s)
  earlier = each(3, 200)
  tab = open_at_first_beat()
  tab.store(:local, "bests", json.fill(`{"spreads": {"crotal": ?, "crotal by ear": 150}}`, earlier))
  play_out(tab, () => true)
  best = if earlier == 3 { "3 mm" } else { tab.texts(css(".spread strong")).join("") }

  tab.reload()
  expect tab.texts(css(".best")) == ["best {best}"]
  tab.click("By ear alone, with no chalk marks")
  expect tab.texts(css(".best")) == ["best 150 mm"]
}
