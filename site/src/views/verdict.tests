import test_tabs { css, open_tab, wait }
import ../helpers {
  SilentSpeaker, lengths, open_at_first_beat, play_out, players_pitches, wait_for_count,
}
import ../music/speaker { Speaker }

with test_tabs, Speaker = SilentSpeaker {}

fn range_of(numbers: [Int]) -> Int { numbers.sorted()[11] - numbers.sorted()[0] }

// Whether the latest thump was bright for its time round. The whole cloth sinks as it goes, so the
// earlier ones count as a little lower than they were.
fn rang_bright() -> Bool {
  pitches = players_pitches()
  recent = pitches[max(0, pitches.size - 12)..]
  recent[recent.size - 1] > recent.sum() / recent.size - 70
}

test "a player who goes only by the sound ends up with an even bolt" {
  set_time_limit(120s)
  tab = open_at_first_beat()
  var beats = 0, leans = 0
  play_out(tab, () => {
    is_bright = rang_bright()
    beats += 1
    if is_bright { leans += 1 }
    is_bright
  })

  (woven, waulked) = (lengths(tab, "woven"), lengths(tab, "waulked"))
  expect range_of(waulked) <= 14
  expect tab.texts(css("h2")) == ["“Fit for a wedding.”"]
  expect tab.name_of(css(".stars")) == "5 out of 5"
  expect tab.attribute(css(".waulked .piece:last-of-type"), "transform")
    == "translate(0 {F64(waulked[..11].sum()) * 0.086})"
  expect tab.texts(css(".spread strong")) == ["{range_of(waulked)} mm"]
  expect tab.texts(css(".woven .caption")) == ["sections within {range_of(woven)} mm"]
  expect players_pitches()[0] == 16 * (woven[0] - 540)

  figures = tab.texts(css("dd"))
  expect figures[..4] == [
    meters(woven.sum()),
    "{meters(waulked.sum())}, for a mark of 7.20 m",
    "{beats} of {beats}",
    "{leans}",
  ]
  expect figures[4].split(',').list().filter_map(lines => lines.trim().to_int()).sum() * 4 == beats
}

test "the bolt can be heard from end to end, until another is begun" {
  set_time_limit(120s)
  tab = open_at_first_beat()
  play_out(tab, () => true)
  (woven, waulked) = (lengths(tab, "woven"), lengths(tab, "waulked"))
  in_song = players_pitches().size

  tab.click("Hear it before")
  tab.click("Hear it now")
  wait(4s)
  tab.click("Hear it before")
  tab.click("Waulk another")
  wait(4s)
  expected = woven[..1] + waulked + woven[..1]
  expect players_pitches()[in_song..] == expected.map(length => 16 * (length - 540))
  expect tab.is_visible("Take your seat")
}

test "what the chalk and the leader said at the start agrees with the tape" {
  set_time_limit(120s)
  tab = open_tab("/")
  tab.click("Take your seat")
  needed = tab.texts(css(".needed"))
  tips = List.filled_by(12, n => tab.attribute(css(".mark:nth-of-type({n + 1})"), "y2"))
  slack_marks = tab.count(css(".mark.slack"))
  wait_for_count()
  play_out(tab, () => true)

  woven = lengths(tab, "woven")
  expect needed == ["{(woven.sum() - 7200 + 9) / 10} cm still to shrink"]
  expect slack_marks == woven.count(length => 12 * length > woven.sum())
  heights = tips.filter_map(tip => tip?.to_float()).map(y => -y)
  for section, length in woven {
    expect (heights[section] > 0.0) == (12 * length > woven.sum())
    expect (heights[section] > heights[1]) == (length > woven[1])
  }
}

test "missed beats aren't counted as kept, and a bolt made by ear is recorded as that" {
  set_time_limit(120s)
  tab = open_tab("/")
  tab.click("By ear alone, with no chalk marks")
  tab.click("Take your seat")
  wait_for_count()
  play_out(tab, () => true, misses: 1)

  (figures, kept) = (tab.texts(css("dd")), players_pitches().size)
  verses = figures[4].split(',').list().size
  expect figures[2] == "{kept} of {kept + verses}"

  spread = range_of(lengths(tab, "waulked"))
  tab.click("Waulk another")
  expect tab.texts(css(".best")) == ["best {spread} mm"]
  tab.click("By ear alone, with no chalk marks")
  expect tab.texts(css(".best")) == []
}

test "the advice gives the limit of the next grade up" {
  expect advice(:dog) == "Bring that down to 50 for another star."
  expect advice(:sabbath) == "Bring that down to 14 for another star."
  expect advice(:wedding) == "Mòrag has never seen better."
}
