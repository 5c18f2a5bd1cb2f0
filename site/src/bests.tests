import test_tabs { css, open_tab, wait }
import ./helpers { SilentSpeaker, open_at_first_beat, play_out, sing_out, wait_for_count }
import ./music/speaker { Speaker }

with test_tabs, Speaker = SilentSpeaker {}

test "only a more even bolt replaces a best, and playing by ear has bests of its own" {
  set_time_limit(120s)
  earlier = each(3, 200)
  tab = open_at_first_beat()
  tab.store(:local, "bests", json.fill(`{"spreads": {"crotal": ?, "crotal by ear": 150}}`, earlier))
  play_out(tab, () => true)
  best = if earlier == 3 { "3 mm" } else { tab.texts(css(".spread strong")).join("") }

  tab.reload()
  expect tab.texts(css(".best")) == ["best {best}"]
  tab.click("By ear alone, with no chalk marks")
  expect tab.texts(css(".best")) == ["best 150 mm"]
}

test "a best goes to the tweed that was played, even if the player leaves as the song ends" {
  set_time_limit(120s)
  tab = open_tab("/")
  tab.click(css(".tweed", showing: "Minch"))
  tab.click("Take your seat")
  wait(4 * 700ms + 240ms)
  sing_out(tab, () => true, first_beat: 700ms)

  // There's a moment with no buttons, for the player to stop tapping.
  wait(2s)
  expect tab.is_visible("That'll do.")
  tab.hide()
  tab.show()
  spread = tab.texts(css(".spread strong")).join("")
  tab.click("Waulk another")
  expect tab.texts(css("[aria-pressed=true] :is(span, .best)")) == ["Minch", "best {spread}"]
  expect tab.count(css(".best")) == 1
}

test "turning \"By ear alone\" on and off shows each best in turn, unchanged" {
  tab = open_tab("/")
  tab.store(:local, "bests", `{"spreads": {"crotal": 12, "crotal by ear": 31}}`)
  for best in ["best 31 mm", "best 12 mm", "best 31 mm", "best 12 mm"] {
    tab.click("By ear alone, with no chalk marks")
    expect tab.texts(css(".best")) == [best]
  }
}

test "Escape at the song's end brings the measuring at once, and saves a best unless it's a lesson" {
  set_time_limit(120s)
  is_lesson = each(false, true)
  tab = open_tab("/")
  tab.set_frame_rate(20)
  if is_lesson { tab.click("By ear alone, with no chalk marks") }
  tab.click(if is_lesson { "Take a lesson" } else { "Take your seat" })
  wait_for_count()
  sing_out(tab, () => true)
  expect tab.texts(css("h2, .needed, .pad strong"))
    == ["That'll do.", "Mòrag is unpicking the seam.", "Hands off"]

  tab.press("escape")
  [spread] = tab.texts(css(".spread strong")) else panic("the bolt has been measured")
  measuring = tab.screen()
  tab.press("escape")
  expect tab.screen() == measuring

  tab.click("Waulk another")
  expect tab.texts(css(".best")) == if is_lesson { [] } else { ["best {spread}"] }
  expect (tab.stored(:local, "bests") is none) == is_lesson
  expect tab.is_checked("By ear alone, with no chalk marks") == is_lesson
}

test "saved bests that were cut short show as none, and the next song's best is saved" {
  set_time_limit(120s)
  tab = open_tab("/")
  tab.store(:local, "bests", `{"spreads": {"crot`)
  tab.reload()
  expect tab.is_visible("Take your seat") and tab.texts(css(".best")) == []
  tab.set_frame_rate(20)
  tab.click("Take your seat")
  wait_for_count()
  play_out(tab, () => true)
  spread = tab.texts(css(".spread strong")).join("")
  tab.reload()
  expect tab.texts(css("[aria-pressed=true] :is(span, .best)")) == ["Crotal", "best {spread}"]
}
