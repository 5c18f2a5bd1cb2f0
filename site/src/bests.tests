import test_tabs { css, open_tab, wait }
import ./helpers { SilentSpeaker, open_at_first_beat, play_out, sing_out }
import ./music/speaker { Speaker }

with test_tabs, Speaker = SilentSpeaker {}

test "only a more even bolt replaces a best, and playing by ear has bests of its own" {
  set_time_limit(120s)
  earlier = each(3, 200)
  tab = open_at_first_beat()
  tab.store(:local, "bests", json.fill(`{"spreads": {"crotal": ?, "crotal by ear": 150}}`, earlier))
  play_out(tab, () => true)
  best = if earlier == 3 { "3 mm" } else { tab.texts(css(".spread strong")).join("") }

  tab.reload()
  expect tab.texts(css(".best")) == ["best {best}"]
  tab.click("By ear alone, with no chalk marks")
  expect tab.texts(css(".best")) == ["best 150 mm"]
}

test "a best goes to the tweed that was played, even if the player leaves as the song ends" {
  set_time_limit(120s)
  tab = open_tab("/")
  tab.click(css(".tweed", showing: "Minch"))
  tab.click("Take your seat")
  wait(4 * 700ms + 240ms)
  sing_out(tab, () => true, first_beat: 700ms)

  // There's a moment with no buttons, for the player to stop tapping.
  wait(2s)
  expect tab.is_visible("That'll do.")
  tab.hide()
  tab.show()
  spread = tab.texts(css(".spread strong")).join("")
  tab.click("Waulk another")
  expect tab.texts(css("[aria-pressed=true] :is(span, .best)")) == ["Minch", "best {spread}"]
  expect tab.count(css(".best")) == 1
}

test "turning \"By ear alone\" on and off shows each best in turn, unchanged" {
  tab = open_tab("/")
  tab.store(:local, "bests", `{"spreads": {"crotal": 12, "crotal by ear": 31}}`)
  for best in ["best 31 mm", "best 12 mm", "best 31 mm", "best 12 mm"] {
    tab.click("By ear alone, with no chalk marks")
    expect tab.texts(css(".best")) == [best]
  }
}
