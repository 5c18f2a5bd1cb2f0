import test_tabs { BrowserTab, css, open_tab, wait }
import ./helpers {
  SilentSpeaker, by_ear_switch, open_at_first_beat, open_page, patted_lengths, pitch_by_shade,
  play_out, shades, spread, start_song, thump, wait_for_count,
}
import ./music/speaker { Speaker }

with test_tabs, Speaker = SilentSpeaker {}

const no_best = "This was a lesson, so it saves no best."

// Whether the table has its chalk marks and its shades, or else the lamp and one shade.
fn has_chalk(tab: BrowserTab) -> Bool {
  is_marked = tab.count(css(".mark")) == 12
  expect (Set.of(shades(tab)).size > 1) == is_marked and (tab.count(css(".lamp")) == 0) == is_marked
  is_marked
}

test "a lesson is on a new cloth of the chosen tweed" {
  tab = open_page(tweed: :minch)
  offered = shades(tab)
  tab.click("Take a lesson")
  expect shades(tab) != offered and shades(tab)[0]?.starts_with("hsl(188") == true
}

test "a lesson has pats throughout, and chalk until its second verse is counted in" {
  set_time_limit(120s)
  tab = open_page(is_by_ear: each(false, true))
  tab.click("Take a lesson")
  woven = shades(tab).map(shade => 540 + pitch_by_shade(shade) / 16)
  wait_for_count()
  expect patted_lengths() == [woven.sum() / 12, woven[0], woven.sum() / 12, woven[1]]
  thump(tab, 80ms)
  tab.press("space")
  tab.press("escape")
  expect has_chalk(tab)
  tab.click("Carry on")
  wait_for_count()
  tab.set_frame_rate(4)
  for _ in 2..31 { thump(tab, 80ms) }
  tab.press("space")
  expect has_chalk(tab)
  wait(900ms)
  expect tab.is_visible("Ready… 1") and not has_chalk(tab)
  expect tab.texts(css(".hint")) == ["lean when the pats rise"]
  pats = patted_lengths().size
  wait(4 * 860ms)
  tab.press("escape")
  expect patted_lengths().size == pats + 4 and not has_chalk(tab)
}

test "a lesson's bolt is graded but saves no best, and the switch is left as it was" {
  set_time_limit(120s)
  is_by_ear = each(true, false)
  tab = open_page(tweed: :heather, is_by_ear: is_by_ear)
  tab.store(:local, "bests", `{"spreads": {"heather": 40}}`)
  saved = tab.stored(:local, "bests")
  start_song(tab, tweed: :heather, is_lesson: true)
  play_out(tab, _ => patted_rise(), tweed: :heather)

  expect spread(tab) < 40
  expect tab.is_visible(no_best) and tab.count(css(".stars")) == 1
  tab.click("Waulk another")
  expect tab.stored(:local, "bests") == saved
  expect tab.texts(css(".best")) == if is_by_ear { [] } else { ["best 40 mm"] }
  expect tab.is_checked(by_ear_switch) == is_by_ear and has_chalk(tab) != is_by_ear
}

// Whether the pats before this beat rose. Its own have been sent, but not yet heard. A verse's last
// beat has none, so that one gets a stale answer.
fn patted_rise() -> Bool {
  pats = patted_lengths()
  pats[pats.size - 3] > pats[pats.size - 4]
}

test "starting over leaves a lesson, and the next song saves its best" {
  set_time_limit(120s)
  tab = open_page(is_by_ear: true)
  tab.click("Take a lesson")
  tab.press("escape")
  wait(1500ms)
  tab.click("Start over")
  expect tab.is_checked(by_ear_switch) and not has_chalk(tab)
  tab.click("Take your seat")
  expect not has_chalk(tab)
  wait_for_count()
  play_out(tab, _ => true)
  expect not tab.is_visible(no_best)
  tab.click("Waulk another")
  expect tab.count(css(".best")) == 1
}

fn remarks(tab: BrowserTab) -> List<Text> { tab.texts(css(".remark")) }

fn expected_remark(excess: F64, is_lean: Bool) -> Text {
  if excess.abs() <= 3.0 { return "Either will do" }
  feel = if excess > 0.0 { "slack" } else { "tight" }
  if is_lean == (excess > 0.0) { "Yes, {feel}" } else { "No, it was {feel}" }
}

test "each stroke gets the remark that its section called for, and the pad says what it did" {
  set_time_limit(120s)
  tab = open_page()
  tab.click("Take a lesson")
  var said = Set<Text>()

  // Each press comes a little early, while the shades are still as its beat began.
  wait(4 * 880ms + 150ms)
  for beat in 0..32 {
    shown = shades(tab).map(shade => 540 + pitch_by_shade(shade) / 16)
    is_lean = beat % 5 < 2
    expected = expected_remark(F64(shown[beat % 12]) - F64(shown.sum()) / 12.0, is_lean)
    tab.key_down("space")
    wait(250ms)
    expect remarks(tab) == []
    if not is_lean { tab.key_up("space") }
    wait(80ms)
    expect remarks(tab) == [expected]
    if is_lean { tab.key_up("space") }
    expect tab.texts(css(".pad strong")) == [if is_lean { "Leaned" } else { "Tapped" }]
    wait(550ms)
    expect remarks(tab) == [expected]
    said.add(expected)
  }

  expect said.size == 5

  // The last one stays for the first beat of the count, which lasts 860 ms.
  wait(650ms)
  expect remarks(tab).size == 1 and tab.texts(css(".callout")) == ["Ready… 1"]
  wait(150ms)
  expect remarks(tab) == [] and tab.texts(css(".callout")) == ["Ready… 2"]
}

test "a remark goes at the next press, even one off the beat, and at a miss or a pause" {
  way = each("press", "miss", "pause")
  tab = open_at_first_beat(is_lesson: true)
  tab.press("space")
  wait(500ms)
  expect remarks(tab).size == 1
  match way {
    "press" => tab.press("space")
    "miss" => wait(1100ms)
    else => tab.press("escape")
  }

  expect remarks(tab) == []
  if way == "pause" { tab.click("Carry on") }
  always(() => remarks(tab) == [], () => wait(1s))
}

test "the stroke after a miss gets no remark, and the next one does" {
  tab = open_at_first_beat(is_lesson: true)
  wait(880ms)
  always(() => remarks(tab) == [], () => thump(tab, 80ms))
  thump(tab, 400ms)
  expect remarks(tab).size == 1
}

test "a lean that's held to the end of its beat gets its remark, even with few frames" {
  tab = open_at_first_beat(is_lesson: true)
  tab.set_frame_rate(1)
  tab.key_down("space")
  wait(1100ms)
  expect remarks(tab) is ["Yes, slack" | "No, it was tight" | "Either will do"]
}

test "no other song has remarks" {
  tab = open_at_first_beat(is_by_ear: each(false, true))
  always(
    () => remarks(tab) == [],
    () => {
      for held in [80ms, 400ms] { thump(tab, held) }
    },
  )

  expect tab.is_visible("Leaned")
}

test "on a phone, a remark is legible, and covers neither the chalk nor the numbers" {
  set_time_limit(120s)
  tab = open_tab("/")
  tab.resize(375, 667)
  (seat, lesson) = (tab.bounding_box("Take your seat"), tab.bounding_box("Take a lesson"))
  expect seat.y == lesson.y and not seat.overlaps(lesson)
  start_song(tab, is_lesson: true)
  tab.press("space")
  remark = tab.bounding_box(css(".remark"))
  expect tab.bounding_box(css(".remark text")).height >= 14.0
  expect not tab.bounding_boxes(css(".gauge .cursor, .tag")).any(it => it.overlaps(remark))
}
