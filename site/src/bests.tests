import test_tabs { css, open_tab, wait }
import ./helpers {
  SilentSpeaker, by_ear_switch, open_at_first_beat, open_page, play_out, sing_out, spread,
  start_song,
}
import ./music/speaker { Speaker }

with test_tabs, Speaker = SilentSpeaker {}

test "only a more even bolt replaces a best, and playing by ear has bests of its own" {
  set_time_limit(120s)
  earlier = each(3, 200)
  tab = open_at_first_beat()
  tab.store(:local, "bests", json.fill(`{"spreads": {"crotal": ?, "crotal by ear": 150}}`, earlier))
  play_out(tab, _ => true)
  best = if earlier == 3 { 3 } else { spread(tab) }

  tab.reload()
  expect tab.texts(css(".best")) == ["best {best} mm"]
  tab.click(by_ear_switch)
  expect tab.texts(css(".best")) == ["best 150 mm"]
}

test "a best goes to the tweed that was played, even if the player leaves as the song ends" {
  set_time_limit(120s)
  tab = open_page(tweed: :minch)
  start_song(tab, tweed: :minch)
  _ = sing_out(tab, _ => true, tweed: :minch)

  // There's a moment with no buttons, for the player to stop tapping.
  wait(2s)
  expect tab.is_visible("That'll do.")
  tab.hide()
  tab.show()
  best = spread(tab)
  tab.click("Waulk another")
  expect tab.texts(css("[aria-pressed=true] :is(span, .best)")) == ["Minch", "best {best} mm"]
  expect tab.count(css(".best")) == 1
}

test "turning \"By ear alone\" on and off shows each best in turn, unchanged" {
  tab = open_tab("/")
  tab.store(:local, "bests", `{"spreads": {"crotal": 12, "crotal by ear": 31}}`)
  for best in ["best 31 mm", "best 12 mm", "best 31 mm", "best 12 mm"] {
    tab.click(by_ear_switch)
    expect tab.texts(css(".best")) == [best]
  }
}

test "saved bests that were cut short show as none, and the next song's best is saved" {
  set_time_limit(120s)
  tab = open_tab("/")
  tab.store(:local, "bests", `{"spreads": {"crot`)
  tab.reload()
  expect tab.is_visible("Take your seat") and tab.texts(css(".best")) == []
  start_song(tab)
  play_out(tab, _ => true)
  best = spread(tab)
  tab.reload()
  expect tab.texts(css("[aria-pressed=true] :is(span, .best)")) == ["Crotal", "best {best} mm"]
}
