fn after_beats(count: Int) -> Session {
  var now = Session(:crotal, 1)
  for _ in 0..count { _ = now.advance(880) }
  now
}

fn notes(now: Session) -> List<Text> {
  beat_cues(now).filter_map(cue => {
    :voice(voice) = cue.sound else return none
    some("{voice.singer.name} {voice.vocable.name} {voice.pitch} at {cue.delay_ms}")
  })
}

test "the count has a knock on each beat, and the keynote on its first" {
  expect notes(after_beats(0)) == ["morag mm 62 at 220"]
  expect beat_cues(after_beats(1)) == [Cue { sound: :knock, delay_ms: 220 }]
}

test "the leader opens with a snap, over a drone" {
  expect notes(after_beats(4))
    == ["morag hi 69 at 180", "morag ri 69 at 400", "peigi mm 57 at 220", "kirsty mm 50 at 220"]
}

test "all five sing the refrain" {
  expect notes(after_beats(8)).count(note => note.contains("hu 67")) == 5
}

test "a late frame doesn't make the sound late" {
  var now = after_beats(0)
  _ = now.advance(880 + 50)
  expect beat_cues(now) == [Cue { sound: :knock, delay_ms: 170 }]
}
