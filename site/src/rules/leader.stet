// The leader measures the cloth between verses, and decides how long to sing.
import ./cloth { Cloth, section_count }

pub const wanted_length = 600
pub const wanted_total = wanted_length * section_count
pub const beats_in_line = 4

// The shortest verse takes out about 100 mm, so with this little left it would do more harm than
// good.
const near_enough = 50

// A line takes out about 50 mm, so she sings for about a third of what's left and then measures
// again.
const needed_for_a_line = 150

pub type Lines = Int where 2 <= it <= 8

// `beat` counts from the start of the verse.
pub data Verse { lines: Lines, beat: Int = 0 } where 0 <= beat < lines * beats_in_line

pub fn Verse.line(self) -> Int { @beat / beats_in_line }

pub fn Verse.is_on_last_beat(self) -> Bool {
  claim result == (@beat + 1 == 4 * @lines)

  @beat == @lines * beats_in_line - 1
}

pub fn shrinking_needed(cloth: Cloth) -> Size {
  claim result == max(0, cloth.lengths.sum() - 7200)

  max(0, cloth.total() - wanted_total)
}

// Returns none when the cloth is done.
pub fn lines_for(needed: Size) -> Lines? {
  claim (result is none) == (needed <= 50)
  claim if result is some(lines) { lines == 8 or needed <= lines * 150 }
  claim if result is some(lines) { lines == 2 or needed > (lines - 1) * 150 }

  if needed <= near_enough { return none }
  needed.ceil_div(needed_for_a_line).clamp(2, 8)
}

pub fn next_verse(cloth: Cloth) -> Verse? {
  Verse { lines: try lines_for(shrinking_needed(cloth)) }
}

pub proof fn less_work_never_gets_a_longer_verse(less: Size, more: Size) {
  require less <= more
  claim (lines_for(less) else 0) <= (lines_for(more) else 0)
}
