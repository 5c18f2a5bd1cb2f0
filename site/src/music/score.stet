// What's heard on each beat, and when.
import ../rules/cloth { Place }
import ../rules/leader { Verse, beats_in_line }
import ../rules/neighbors { Neighbor }
import ../rules/pats { pats_of }
import ../rules/session { Session, count_in_beats }
import ../rules/tone { Tone }
import ../rules/waulking { Stroke, Thump, sounds_like, thump_on }
import ./tune { Vocable, pitch_of, ticks_in_beat }

pub data Voice { singer: Neighbor, vocable: Vocable, pitch: Int, ms: Int }
pub type Sound = thump(Thump) | squeeze(Thump) | pat(Tone) | voice(Voice) | knock

// A sound that's to be heard `due_in_ms` from now.
pub data Cue { sound: Sound, due_in_ms: Int = 0 }

spec fn thumps_in(cues: [Cue]) -> [Thump] {
  cues.flat_map(cue => if cue.sound is :thump(thump) { [thump] } else { [] })
}

// All that the neighbors do in a beat. It's asked for as the beat begins, a little before it lands.
pub fn beat_cues(now: Session) -> List<Cue> {
  claim every cue in result {
    if cue.sound is :thump(thump) { sounds_like(thump, now.waulking.cloth) }
  }

  // Each thump that lands on the cloth is heard once, and no other is.
  claim if now.is_singing() {
    thumps_in(result) == now.waulking.neighbors_thumps()
  } else {
    thumps_in(result).is_empty()
  }

  // Each beat of a count has one knock.
  claim result.count(cue => cue.sound == :knock)
    == if now.counts_left > 0 and now.waulking.verse is not none { 1 } else { 0 }

  // The thumps and knocks are heard when presses are judged to be dead on time, or just after.
  claim every cue in result {
    if cue.sound is not :voice(_) { 0 <= now.elapsed + cue.due_in_ms - now.landing_ms() <= 16 }
  }

  // If they're asked for in the beat's first 20 ms, the device has time to play them by then.
  claim every cue in result {
    if cue.sound is not :voice(_) and now.elapsed <= 20 { cue.due_in_ms >= now.allowed_delay_ms }
  }

  landing = now.landing_ms() - now.elapsed
  var cues = List<Cue>()
  if now.is_singing() {
    for thump in now.waulking.neighbors_thumps() {
      cues.push(Cue { sound: :thump(thump), due_in_ms: landing + raggedness(thump.place) })
    }
  } else if not now.is_over() {
    cues.push(Cue { sound: :knock, due_in_ms: landing })
  }

  // The voices come last because they're slow to make, and on a slow device the beat can't wait.
  notes =
    voices(now).map(((voice, after)) => Cue { sound: :voice(voice), due_in_ms: landing + after })

  // These steps keep the proof quick.
  prove thumps_in(notes).is_empty()
  prove thumps_in(cues + notes) == thumps_in(cues)
  cues + notes
}

// The pats that follow a beat. They're asked for as it begins, with the rest of its sounds.
pub fn pat_cues(now: Session) -> List<Cue> {
  claim result.map(cue => cue.sound)
    == if pats_of(now) is some(it) {
      [:pat(tone.tone_of(it.average)), :pat(tone.tone_of(it.coming))]
    } else {
      []
    }

  // They're heard half a beat and three quarters of a beat after it is, to the millisecond.
  claim every at, cue in result {
    (4 * (now.elapsed + cue.due_in_ms - now.landing_ms()) - (2 + at) * now.beat_ms()).abs() < 4
  }

  pair = pats_of(now) else return []
  landing = now.landing_ms() - now.elapsed
  [
    Cue { sound: :pat(tone.tone_of(pair.average)), due_in_ms: landing + now.beat_ms() / 2 },
    Cue {
      sound: :pat(tone.tone_of(pair.coming)),
      due_in_ms: landing + (3 * now.beat_ms()).ceil_div(4),
    },
  ]
}

pub fn players_thump(now: Session) -> Thump {
  claim result.place == 0 and sounds_like(result, now.cloth())

  // The neighbors never touch this section, so a press sounds it just as its stroke will find it.
  claim if now.hands == :raised { sounds_like(result, now.waulking.cloth) }

  thump_on(now.cloth(), 0, Stroke.tap.force)
}

// The player's section as a lean on this beat leaves it.
pub fn players_squeeze(now: Session) -> Thump {
  claim result.place == 0
  claim result.tone == tone.tone_of(max(540, now.waulking.cloth.length_at(0) - 10))

  thump_on(now.waulking.struck_cloth(:lean), 0, Stroke.lean.force)
}

// Nobody is exactly with the leader, and those who sit farther from her are later.
fn raggedness(place: Place) -> Int { 4 * (place - Neighbor.morag.place).abs() }

// The notes that start in this beat, each with how long after the landing it does.
fn voices(now: Session) -> List<(Voice, Int)> {
  verse = now.waulking.verse else return chord(now, :ho, Neighbor.all)
  if now.counts_left == 0 { return melody(now, verse) + drone(now, verse) }

  // The leader gives the keynote as she counts.
  if now.counts_left == count_in_beats { chord(now, :mm, [:morag]) } else { [] }
}

fn melody(now: Session, verse: Verse) -> List<(Voice, Int)> {
  line = tune.line_of(verse)
  tick_ms = now.beat_ms() / ticks_in_beat
  var sung = List<(Voice, Int)>()
  for note in line.notes.filter(it => it.is_in_beat(verse)) {
    for singer in Neighbor.all.filter(it => line.is_refrain or it == :morag) {
      // A singer starts early, so that it's her vowel that falls on the beat, and runs each note
      // into the next.
      start = note.start % ticks_in_beat * tick_ms - 40 + raggedness(singer.place)
      pitch = pitch_of(note.step, now.tweed)
      sung.push(
        (Voice { singer, vocable: note.vocable, pitch, ms: note.ticks * tick_ms + 60 }, start)
      )
    }
  }

  sung
}

// Two of the others hum under the leader's lines.
fn drone(now: Session, verse: Verse) -> List<(Voice, Int)> {
  if verse.beat % beats_in_line != 0 or tune.line_of(verse).is_refrain { return [] }
  chord(now, :mm, [:peigi, :kirsty])
}

table step_in_chord(singer: Neighbor) -> Int {
  :kirsty => -5
  :peigi  => -2
  :morag  => 0
  :seonag => 3
  :effie  => 5
}

fn chord(now: Session, vocable: Vocable, singers: [Neighbor]) -> List<(Voice, Int)> {
  singers.map(singer => {
    pitch = pitch_of(step_in_chord(singer), now.tweed)
    (Voice { singer, vocable, pitch, ms: beats_in_line * now.beat_ms() }, 0)
  })
}
