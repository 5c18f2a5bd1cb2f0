import test_tabs { BrowserTab, css, open_tab, wait }
import ../helpers {
  SilentSpeaker, by_ear_switch, figure, lengths, mistakes, open_at_first_beat, open_page, play_out,
  players_pitches, sing_out, spread, start_song, wait_for_count,
}
import ../music/speaker { Speaker }

with test_tabs, Speaker = SilentSpeaker {}

// Whether the latest thump was bright for its time round. The whole cloth sinks as it goes, so the
// earlier ones count as a little lower than they were.
fn rang_bright() -> Bool {
  pitches = players_pitches()
  recent = pitches[max(0, pitches.size - 12)..]
  recent[recent.size - 1] > recent.sum() / recent.size - 70
}

test "a player who goes only by the sound ends up with an even bolt" {
  set_time_limit(120s)
  tab = open_at_first_beat()
  strokes = sing_out(tab, _ => rang_bright())
  (beats, leans) = (strokes.size, strokes.count(stroke => stroke == :lean))
  wait(3s)

  (woven, waulked) = (lengths(tab, "woven"), lengths(tab, "waulked"))
  expect spread(tab) <= 14
  expect tab.texts(css("h2")) == ["“Fit for a wedding.”"]
  expect tab.name_of(css(".stars")) == "5 out of 5"
  expect tab.attribute(css(".waulked .piece:last-of-type"), "transform")
    == "translate(0 {F64(waulked[..11].sum()) * 0.086})"
  expect tab.texts(css(".spread strong")) == ["{spread(tab)} mm"]
  expect tab.texts(css(".woven .caption")) == ["sections within {spread(tab, bolt: "woven")} mm"]
  expect players_pitches()[0] == 16 * (woven[0] - 540)

  figures = tab.texts(css("dd"))
  expect figures[..4] == [
    meters(woven.sum()),
    "{meters(waulked.sum())}, for a mark of 7.20 m",
    "{beats} of {beats}",
    "{leans}",
  ]
  expect figures[4].split(',').list().filter_map(lines => lines.trim().to_int()).sum() * 4 == beats
}

// The stars are read as text, which has no color. `slips` is how many beats in 16 are just tapped.
test "at every grade, the stars that were earned differ in shape from the rest" {
  set_time_limit(120s)
  (slips, earned) = each((0, 5), (3, 4), (5, 3), (7, 2), (16, 1))
  tab = open_at_first_beat()
  play_out(tab, beat => rang_bright() and beat.number * 7 % 16 >= slips)

  expect earned == 1 + [50, 32, 22, 14].count(limit => spread(tab) <= limit)
  expect tab.name_of(css(".stars")) == "{earned} out of 5"
  var is_solid = List<Bool>()
  for star in tab.texts(css(".stars")).join("").chars { is_solid.push(star == '★') }
  expect is_solid == List.filled_by(5, at => at < earned)
}

test "what the chalk and the leader said at the start agrees with the tape" {
  set_time_limit(120s)
  tab = open_tab("/")
  tab.click("Take your seat")
  needed = tab.texts(css(".needed"))
  tips = List.filled_by(12, n => tab.attribute(css(".mark:nth-of-type({n + 1})"), "y2"))
  slack_marks = tab.count(css(".mark.slack"))
  wait_for_count()
  play_out(tab, _ => true)

  woven = lengths(tab, "woven")
  expect needed == ["{(woven.sum() - 7200 + 9) / 10} cm still to shrink"]
  expect slack_marks == woven.count(length => 12 * length > woven.sum())
  heights = tips.filter_map(tip => tip?.to_float()).map(y => -y)
  for section, length in woven {
    expect (heights[section] > 0.0) == (12 * length > woven.sum())
    expect (heights[section] > heights[1]) == (length > woven[1])
  }
}

test "missed beats aren't counted as kept, and a bolt made by ear is recorded as that" {
  set_time_limit(120s)
  tab = open_at_first_beat(is_by_ear: true)
  play_out(tab, _ => true, misses: beat => beat.in_verse == 1)

  kept = players_pitches().size
  expect figure(tab, "Beats kept") == "{kept} of {kept + verse_count(tab)}"

  best = spread(tab)
  tab.click("Waulk another")
  expect tab.texts(css(".best")) == ["best {best} mm"]
  tab.click(by_ear_switch)
  expect tab.texts(css(".best")) == []
}

test "the advice gives the limit of the next grade up" {
  expect advice(:dog) == "Bring that down to 50 for another star."
  expect advice(:sabbath) == "Bring that down to 14 for another star."
  expect advice(:wedding) == "Mòrag has never seen better."
}

test "leaning on every beat makes only one kind of mistake, and the counts add up" {
  set_time_limit(120s)
  tab = open_at_first_beat()
  play_out(tab, _ => true)
  for bolt in ["woven", "waulked"] {
    expect tab.texts(css(".{bolt} .number")).join(" ") == "1 2 3 4 5 6 7 8 9 10 11 12"
  }

  counts = mistakes(tab).map(signs => signs.join("").strip_prefix("▼")?.to_int() else 0)
  right = figure(tab, "Right choices").cut(' ').0.to_int() else panic("it starts with a number")
  expect right > 0 and counts.sum() > 0
  expect figure(tab, "Right choices") == "{right} of {right + counts.sum()}"
  expect figure(tab, "Leans on tight cloth") == "{counts.sum()}"
  expect figure(tab, "Taps on slack cloth") == "0"
  expect tab.count(css(".mistakes")) == counts.count(it => it > 0)
  worst = counts.find_where(it => it == counts.max()) else panic("one has the most")
  expect tab.is_visible("You misjudged section {worst + 1} most often.")
  expect tab.texts(css(".key")) == ["▼ Leans on tight cloth", "● Taps on slack cloth"]
}

test "with no stroke judged, none is right and no section was misjudged" {
  expect right_choices([]) == "0 of 0" and misjudged([]) == "No section was misjudged."
  expect right_choices([Choice { section: 0, outcome: :either }]) == "0 of 0"
}

test "on a phone, the numbers, the lengths, the counts and their key are legible and apart" {
  set_time_limit(240s)
  tab = open_at_first_beat()
  tab.resize(375, 667)
  play_out(tab, beat => beat.number % 5 != 0)

  expect mistakes(tab).any(signs => signs.size == 2)
  boxes = tab.bounding_boxes(css(".number, .length, .mistakes text, .key, .caption, .tape"))
  for at, box in boxes {
    expect box.x >= 0.0 and box.x + box.width <= 375.0
    expect not boxes[..at].any(other => other.overlaps(box))
  }

  labels = tab.bounding_boxes(css(".number, .length, .mistakes text, .key"))
  expect labels.all(it => it.height >= 12.0)
  expect not tab.overflows_horizontally(css("html"))
}

fn verse_count(tab: BrowserTab) -> Int { figure(tab, "Lines in each verse").split(',').list().size }

fn expect_buttons_in_view(tab: BrowserTab, width: F64, height: F64) {
  (again, another) = (tab.bounding_box("Try this cloth again"), tab.bounding_box("Waulk another"))
  expect again.y == another.y and not again.overlaps(another)
  for box in [again, another] {
    expect box.x >= 0.0 and box.x + box.width <= width
    expect box.y >= 0.0 and box.y + box.height <= height
  }

  expect not tab.overflows_horizontally(css("html"))
}

fn expect_buttons_in_reach(tab: BrowserTab) {
  expect tab.bounding_box(css("main")).y == 0.0
  expect_buttons_in_view(tab, 1280.0, 800.0)
  tab.resize(375, 667)
  tab.scroll_by(css("h1"), 0.0, 2000.0)
  expect_buttons_in_view(tab, 375.0, 667.0)
  tab.resize(320, 568)
  (panel, another) = (tab.bounding_box(css(".panel")), tab.bounding_box("Waulk another"))
  expect another.x + another.width <= panel.x + panel.width
}

test "both buttons are in view on a laptop and in reach on a phone, after a lesson and another try" {
  set_time_limit(960s)
  tab = open_page()
  for is_lesson in [true, false] {
    if not is_lesson { tab.click("Try this cloth again") }
    tab.resize(1280, 800)
    start_song(tab, is_lesson: is_lesson)
    play_out(tab, beat => beat.number % 5 < 2)
    expect verse_count(tab) == 6
    expect_buttons_in_reach(tab)
  }
}

test "both buttons are still in view after a lesson of eight verses" {
  set_time_limit(960s)
  tab = open_page()
  tab.resize(1280, 800)
  start_song(tab, is_lesson: true)
  play_out(tab, beat => beat.number % 8 == 0)
  expect verse_count(tab) == 8
  expect_buttons_in_reach(tab)
}

test "a double click on \"Try this cloth again\" doesn't lose the cloth" {
  set_time_limit(240s)
  (width, height) = each((1280, 800), (375, 667))
  tab = open_at_first_beat()
  play_out(tab, _ => true)
  tab.resize(width, height)
  tab.scroll_by(css("h1"), 0.0, 2000.0)
  tab.hover("Try this cloth again")
  for _ in 0..2 {
    tab.pointer_down()
    tab.pointer_up()
    wait(100ms)
  }

  expect tab.is_visible("The same cloth again")
}
