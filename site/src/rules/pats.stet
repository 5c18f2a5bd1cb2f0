// The two pats between beats, by which a player can compare the coming section with the average.
import ./cloth { Length, section_count }
import ./session { Session }
import ./waulking

pub data Pats { average: Length, coming: Length }

pub fn Pats.is_rising(self) -> Bool { @coming > @average }

// The pats that follow this beat. They go by the cloth as it began, and not by the player's hands.
pub fn pats_of(now: Session) -> Pats? {
  claim (result is not none)
    == (now.waulking.verse is some(verse)
      and if now.counts_left == 0 {
        verse.beat + 1 < 4 * verse.lines
      } else {
        now.counts_left == 1
      })

  spec lengths = now.waulking.cloth.lengths
  spec passes = now.waulking.cloth.passes
  claim if result is some(pats) { 0 <= lengths.sum() - 12 * pats.average < 12 }
  claim if result is some(pats) {
    pats.coming == lengths[(passes + (if now.counts_left == 0 { 1 } else { 0 })) % 12]
  }

  verse = try now.waulking.verse
  if now.counts_left > 1 or (now.is_singing() and verse.is_on_last_beat()) { return none }

  // A count doesn't pass the cloth, so there the coming section is already in the player's hands.
  place = if now.is_singing() { section_count - 1 } else { 0 }
  begun = now.waulking.cloth
  Pats { average: begun.total() / section_count, coming: begun.length_at(place) }
}

// The session once this beat has ended, or none if it hasn't by then.
spec fn next_beat(now: Session, ms: Size) -> Session? {
  var next = now
  if next.advance(ms) { some(next) } else { none }
}

// The singing is only ever reached by the end of a beat. So whenever a stroke is judged, the beat
// before it had pats, and to lean just if they rose is no mistake.
pub proof fn following_the_pats_is_never_wrong(now: Session, ms: Size) {
  claim if next_beat(now, ms) is some(next) and next.is_singing() {
    pats_of(now) is some(pats)
      and if next.waulking.judge(if pats.is_rising() { :lean } else { :tap }) is some(judged) {
        judged.outcome is not :tap_on_slack | :lean_on_tight
      }
  }

  // Nobody sits where the coming section lies, so it arrives just as it was patted.
  prove waulking.force_at(11, now.waulking.neighbors_thumps()) == 0
  prove if next_beat(now, ms) is some(next) and next.is_singing() and pats_of(now) is some(pats) {
    next.waulking.strokes.last() == :miss or next.waulking.cloth.length_at(0) == pats.coming
  }
}
