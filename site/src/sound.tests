// What the page sounds like.
import test_tabs { css, open_tab, wait }
import ./helpers {
  SilentSpeaker, figure, heard, lengths, mistakes, open_at_first_beat, play_out, players_pitches,
  thump, wait_for_count,
}
import ./music/score { Sound }
import ./music/speaker { Speaker }

with test_tabs, Speaker = SilentSpeaker {}

test "every press is heard, and only a lean squeezes out water" {
  tab = open_at_first_beat()
  expect heard().count(sound => sound == :knock) == 4
  thump(tab, 80ms)
  thump(tab, 500ms)
  expect players_pitches().size == 2
  expect heard().count(sound => sound is :squeeze(_)) == 1
}

test "a lean squeezes out water even if the next frame is in the next beat" {
  tab = open_at_first_beat()
  tab.set_frame_rate(1)
  tab.key_down("space")
  wait(700ms)
  expect tab.is_visible("Leaned")
  expect heard().count(sound => sound is :squeeze(_)) == 1
}

// Each press starts on a beat, and may last into the next.
type HeldMs = Int where 1 <= it <= 860
type Presses = List<HeldMs> where it.size <= 4
type FrameRate = Int where 1 <= it <= 8

test "each lean squeezes its own section once, and no tap does, on any screen" (
  presses: Presses,
  rate: FrameRate,
) {
  set_time_limit(120s)
  tab = open_tab("/")
  tab.click("Take your seat")

  // The game's clock starts on the next frame. The count is quicker to test with few after that.
  wait(20ms)
  tab.set_frame_rate(1)
  wait_for_count()
  tab.set_frame_rate(rate)
  var expected = List<Int>()
  for beat, held in presses {
    thump(tab, Duration.from_ms(held))
    if held >= 270 { expected.push(players_pitches()[beat] - 160) }
  }

  squeezed = heard().filter_map(sound => {
    :squeeze(it) = sound else return none
    some(it.tone.cents)
  })

  expect squeezed == expected
}

test "pausing silences the song" {
  tab = open_at_first_beat()
  (sounds, hushes) = (heard().size, Speaker.hush.calls.size)
  tab.click("Pause")
  wait(5s)
  expect (heard().size, Speaker.hush.calls.size) == (sounds, hushes + 1)
}

test "a section that has just been leaned on sounds tighter at once" {
  tab = open_at_first_beat()
  tab.key_down("space")
  wait(300ms)
  tab.key_up("space")
  tab.press("space")
  expect players_pitches()[0] - players_pitches()[1] == 160
}

// A plain model of the table, which is worked out from nothing but the sounds. `sections` says
// which section lies at each place, sunwise from the player.
type Table {
  lengths: List<Int>,
  sections: List<Int> = [0, 11, 10, 9, 8, 7, 6, 5, 4, 3, 2, 1],
  is_beat_kept: Bool = false,
}

fn Table.start_beat(edit self) {
  if @is_beat_kept { @sections = @sections[11..] + @sections[..11] }
  @is_beat_kept = false
}

fn Table.shrink(edit self, place: Int, millimeters: Int) {
  section = @sections[place]
  @lengths[section] = max(540, @lengths[section] - millimeters)
}

fn Table.hear(edit self, sound: Sound) {
  match sound {
    :thump(it) => {
      expect it.tone.cents == 16 * (@lengths[@sections[it.place]] - 540)
      @shrink(it.place, it.force)
      if it.place == 0 { @is_beat_kept = true }
    }
    :squeeze(it) => {
      @shrink(0, 9)
      expect it.tone.cents == 16 * (@lengths[@sections[0]] - 540)
    }
    :pat(_) | :voice(_) | :knock => {}
  }
}

fn is_players(sound: Sound) -> Bool {
  sound is :squeeze(_) or (sound is :thump(it) and it.place == 0)
}

fn lengths_by_sound(woven: List<Int>) -> List<Int> {
  var table = Table { lengths: woven }
  for call in Speaker.play.calls {
    sounds = call.args.cues.map(cue => cue.sound)
    if not sounds.any(is_players) { table.start_beat() }
    for sound in sounds { table.hear(sound) }
  }

  table.lengths
}

test "the sounds of a whole song account for every millimeter of the finished bolt" {
  set_time_limit(120s)
  tab = open_at_first_beat()
  missed = each(0, 3)
  play_out(tab, beat => beat.number % 5 < 2, misses: beat => beat.in_verse <= missed)

  expect lengths_by_sound(lengths(tab, "woven")) == lengths(tab, "waulked")
}

test "the pats and remarks of a lesson do no work on the cloth" {
  set_time_limit(120s)
  tab = open_at_first_beat(is_lesson: true)
  play_out(tab, beat => beat.number % 5 < 2, misses: beat => beat.in_verse == 1)

  expect heard().any(sound => sound is :pat(_))
  expect lengths_by_sound(lengths(tab, "woven")) == lengths(tab, "waulked")
}

test "the player's own sounds are sent with no delay" {
  tab = open_at_first_beat()
  thump(tab, 400ms)
  cues = Speaker.play.calls.flat_map(call => call.args.cues.filter(cue => is_players(cue.sound)))
  expect cues.map(cue => cue.due_in_ms) == [0, 0]
}

test "the song is silenced however it's paused, and a press is silent until it goes on" {
  way = each("Escape", "leaving", "idling")
  tab = open_at_first_beat()
  hushes = Speaker.hush.calls.size
  match way {
    "Escape" => tab.press("escape")
    "leaving" => {
      tab.hide()
      tab.show()
    }
    else => wait(8 * 880ms)
  }

  expect tab.is_visible("The circle waits for you") and Speaker.hush.calls.size == hushes + 1
  sounds = heard().size
  tab.click(css(".scene"))
  wait(5s)
  expect heard().size == sounds
}

test "taking a seat silences the cloth that was being tried" {
  tab = open_tab("/")
  tab.click("Slack rings")
  expect Speaker.hush.calls.size == 0
  tab.click("Take your seat")
  expect Speaker.hush.calls.size == 1
}

// A kept beat, with how far its section was over the average as it began.
type Kept { section: Int, excess: F64, is_lean: Bool, is_after_miss: Bool }

fn kept_beats(woven: List<Int>) -> List<Kept> {
  var table = Table { lengths: woven }, kept = List<Kept>()
  var excess = 0.0, is_sung = false, is_after_miss = false
  for call in Speaker.play.calls {
    sounds = call.args.cues.map(cue => cue.sound)
    if not sounds.any(is_players) {
      if is_sung { is_after_miss = not table.is_beat_kept }
      is_sung = not sounds.has(:knock)
      table.start_beat()
      excess = F64(table.lengths[table.sections[0]]) - F64(table.lengths.sum()) / 12.0
    } else if sounds[0] is :squeeze(_) {
      kept[kept.size - 1].is_lean = true
    } else {
      kept.push(Kept { section: table.sections[0], excess, is_lean: false, is_after_miss })
    }

    for sound in sounds { table.hear(sound) }
  }

  kept
}

test "the sounds of a whole song account for every choice and mistake that's counted" {
  set_time_limit(120s)
  tab = open_at_first_beat()
  play_out(tab, beat => beat.number % 5 < 2, misses: beat => beat.in_verse == 1)

  judged =
    kept_beats(lengths(tab, "woven")).filter(it => not it.is_after_miss and it.excess.abs() > 3.0)
  leans = judged.filter(it => it.is_lean and it.excess < 0.0).map(it => it.section)
  taps = judged.filter(it => not it.is_lean and it.excess > 0.0).map(it => it.section)
  expect figure(tab, "Right choices") == "{judged.size - leans.size - taps.size} of {judged.size}"
  expect figure(tab, "Leans on tight cloth") == "{leans.size}"
  expect figure(tab, "Taps on slack cloth") == "{taps.size}"
  for section, signs in mistakes(tab) {
    counts = ["▼{leans.count(it => it == section)}", "●{taps.count(it => it == section)}"]
    expect signs == counts.filter(it => it != "▼0" and it != "●0")
  }
}
