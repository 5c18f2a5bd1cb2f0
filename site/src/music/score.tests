import ../rules/tweed { Tweed }

fn after_beats(count: Int) -> Session {
  var now = Session(:crotal, 1)
  for _ in 0..count { _ = now.advance(880) }
  now
}

fn notes(now: Session) -> List<Text> {
  beat_cues(now).filter_map(cue => {
    :voice(voice) = cue.sound else return none
    some("{voice.singer.name} {voice.vocable.name} {voice.pitch} at {cue.due_in_ms}")
  })
}

test "the count has a knock on each beat, and the keynote on its first" {
  expect notes(after_beats(0)) == ["morag mm 62 at 220"]
  expect beat_cues(after_beats(1)) == [Cue { sound: :knock, due_in_ms: 220 }]
}

test "the leader opens with a snap, over a drone" {
  expect notes(after_beats(4))
    == ["morag hi 69 at 180", "morag ri 69 at 400", "peigi mm 57 at 220", "kirsty mm 50 at 220"]
}

test "all five sing the refrain" {
  expect notes(after_beats(8)).count(note => note.contains("hu 67")) == 5
}

test "the refrain is sung together, to within 16 ms" {
  expect notes(after_beats(8)).filter(note => note.contains(" hu ")) == [
    "peigi hu 67 at 196",
    "effie hu 67 at 188",
    "morag hu 67 at 180",
    "seonag hu 67 at 188",
    "kirsty hu 67 at 196",
  ]
}

test "the drone starts once in each of the leader's lines, and lasts the line" {
  hums = List.filled_by(12, beat => beat_cues(after_beats(4 + beat))
    .count(cue => { cue.sound is :voice(Voice { vocable: :mm, ms: 3520, .. }) }))

  expect hums == [2, 0, 0, 0, 0, 0, 0, 0, 2, 0, 0, 0]
}

test "a late frame doesn't make the sound late" {
  var now = after_beats(0)
  _ = now.advance(880 + 50)
  expect beat_cues(now) == [Cue { sound: :knock, due_in_ms: 170 }]
}

test "no knock or thump has to wait for a voice to be made" {
  is_voice = beat_cues(after_beats(each(0..12))).map(cue => cue.sound is :voice(_))
  expect is_voice == is_voice.sorted()
}

test "the neighbors thump as the beat lands, and those far from the leader a little later" {
  thumps = beat_cues(after_beats(4)).filter_map(cue => {
    :thump(thump) = cue.sound else return none
    if thump.place == Neighbor.effie.place { return none }
    some((Int(thump.place), Int(thump.force), cue.due_in_ms))
  })

  expect thumps == [(2, 1, 236), (6, 3, 220), (8, 3, 228), (10, 1, 236)]
}

// The notes that the leader sings in one verse, each with when it starts after the first landing.
fn leaders_verse(edit now: Session) -> List<(Voice, Int)> {
  while not now.is_singing() { _ = now.advance(now.beat_ms()) }
  var sung = List<(Voice, Int)>(), time = -220
  while now.is_singing() {
    for cue in beat_cues(now) {
      if cue.sound is :voice(voice) and voice.singer == :morag {
        sung.push((voice, time + cue.due_in_ms))
      }
    }

    time += now.beat_ms()
    _ = now.advance(now.beat_ms())
  }

  sung
}

test "every note of a verse is sung once, in its tweed's mode and at its verse's pace" {
  (tweed, ticks_ms) =
    each((Tweed.crotal, [220, 215]), (Tweed.heather, [195, 190]), (Tweed.minch, [175, 170]))
  var now = Session(tweed, 1)
  for tick_ms in ticks_ms {
    lines = now.waulking.verse?.lines else panic("the song has more verses")
    var written = List<(Voice, Int)>(), ticks = 0
    for line in 0..lines {
      for note in tune.line_of(Verse { lines, beat: 4 * line }).notes {
        (pitch, ms) = (pitch_of(note.step, tweed), note.ticks * tick_ms + 60)
        written.push(
          (Voice { singer: :morag, vocable: note.vocable, pitch, ms }, ticks * tick_ms - 40)
        )
        ticks += note.ticks
      }
    }

    expect leaders_verse(edit now) == written
  }
}

test "the song closes on a chord, with no more thumps or knocks" {
  var now = Session(:crotal, 1)
  while not now.is_over() {
    _ = now.advance(220)
    _ = now.press()
    _ = now.advance(now.beat_ms() - 220)
  }

  expect beat_cues(now).size == 5
  expect notes(now).sorted() == [
    "effie ho 74 at 220",
    "kirsty ho 50 at 220",
    "morag ho 62 at 220",
    "peigi ho 57 at 220",
    "seonag ho 69 at 220",
  ]
}

test "the pats come half a beat and three quarters of a beat after it lands, even on a late frame" {
  (tweed, delay, offsets) = each((Tweed.crotal, 0, [440, 660]), (Tweed.minch, 400, [425, 638]))
  var now = Session(tweed, 1)
  now.allow_for(delay)
  for _ in 0..4 { _ = now.advance(now.beat_ms()) }
  _ = now.advance(each(0, 50))
  expect pat_cues(now).map(cue => now.elapsed + cue.due_in_ms - now.landing_ms()) == offsets
}
