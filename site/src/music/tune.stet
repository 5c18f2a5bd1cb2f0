// The tune, which was made up for this page. As in a real waulking song, the leader's lines take
// turns with a refrain, and the syllables mean nothing.
import ../rules/leader { Verse, beats_in_line }
import ../rules/tweed { Tweed }

pub type Consonant = open | h | r | l | v
pub type Vowel = a | e | i | o | u | hum

pub table Vocable | spelling: Str | consonant: Consonant | vowel: Vowel {
  he              | "hé"          | :h                   | :e
  hi              | "hì"          | :h                   | :i
  ho              | "hò"          | :h                   | :o
  hu              | "hù"          | :h                   | :u
  le              | "le"          | :l                   | :e
  li              | "li"          | :l                   | :i
  ra              | "ra"          | :r                   | :a
  ri              | "ri"          | :r                   | :i
  ro              | "ro"          | :r                   | :o
  vo              | "bhó"         | :v                   | :o
  o               | "o"           | :open                | :o
  u               | "ù"           | :open                | :u
  mm              | "mm"          | :open                | :hum
}

pub const ticks_in_beat = 4

// `step` counts up a five-note scale from the keynote, and `start` is in ticks from the line's.
pub data Note { vocable: Vocable, step: Int, start: Int, ticks: Int }

pub data Line { is_refrain: Bool, notes: List<Note> }

// Each note is written as its syllable, its step and its ticks. One tick and then three is the
// Scotch snap.
fn written(notes: [(Vocable, Int, Int)], is_refrain: Bool = false) -> Line {
  var line = Line { is_refrain, notes: [] }, start = 0
  for (vocable, step, ticks) in notes {
    line.notes.push(Note { vocable, step, start, ticks })
    start += ticks
  }

  line
}

const calls: List<Line> = [
  written([
    (:hi, 3, 1), (:ri, 3, 3), (:li, 2, 3), (:o, 3, 1), (:ho, 4, 3), (:ro, 5, 1), (:o, 3, 4),
  ]),
  written([(:he, 3, 3), (:le, 4, 1), (:ho, 5, 4), (:hi, 4, 1), (:ri, 3, 3), (:u, 2, 4)]),
  written([(:ho, 0, 1), (:ro, 1, 3), (:he, 2, 4), (:hu, 4, 1), (:ra, 3, 3), (:o, 3, 4)]),
  written([(:hi, 5, 4), (:ri, 6, 1), (:li, 5, 3), (:ho, 4, 3), (:ro, 5, 1), (:o, 3, 4)]),
]

const refrain = written(
  [(:hu, 2, 1), (:ra, 3, 3), (:vo, 2, 3), (:ro, 1, 1), (:ho, 0, 3), (:hi, 1, 1), (:o, -1, 4)],
  is_refrain: true,
)

const last_refrain = written(
  [(:ho, 0, 3), (:ro, 1, 1), (:hi, 3, 1), (:ri, 2, 3), (:hu, 1, 3), (:ra, -1, 1), (:vo, 0, 4)],
  is_refrain: true,
)

// A verse of any length opens with the leader and comes home to the keynote. If it has an odd
// number of lines, she takes the first two.
pub fn line_of(verse: Verse) -> Line {
  lines_after = verse.lines - 1 - verse.line()
  if lines_after == 0 { return last_refrain }
  if lines_after % 2 == 0 and verse.line() > 0 { return refrain }
  calls[verse.line().ceil_div(2)]
}

pub fn Note.is_in_beat(self, verse: Verse) -> Bool {
  @start / ticks_in_beat == verse.beat % beats_in_line
}

// Each tweed has the tune in a mode of its own. The pitches are MIDI's, in which middle C is 60.
table scale_of(tweed: Tweed) -> [Int; 5] {
  :crotal  => [62, 65, 67, 69, 72]
  :heather => [62, 64, 66, 69, 71]
  :minch   => [60, 62, 65, 67, 70]
}

pub fn pitch_of(step: Int, tweed: Tweed) -> Int {
  scale_of(tweed)[step.floor_mod(5)] + 12 * step.floor_div(5)
}
