// A waulking, one beat at a time. Nothing here knows how long a beat lasts.
import ./choice { Choice, choice_on }
import ./cloth { Cloth, Force, Place, is_nowhere_longer, section_count }
import ./leader { Lines, Verse }
import ./neighbors { Neighbor }
import ./tone { Tone, tone_of }

// What the player does with a beat.
pub table Stroke | force: Force {
  miss           | 0
  tap            | 1
  lean           | 10
}

claim Stroke.miss.force == 0 and Stroke.tap.force == 1 and Stroke.lean.force == 10

pub data Thump { place: Place, force: Force, tone: Tone }

pub fn thump_on(cloth: Cloth, place: Place, force: Force) -> Thump {
  claim result.place == place and sounds_like(result, cloth)

  Thump { place, force, tone: tone_of(cloth.length_at(place)) }
}

pub spec fn sounds_like(thump: Thump, cloth: Cloth) -> Bool {
  thump.tone == tone_of(cloth.lengths[cloth.section_at(thump.place)])
}

// `verse` is none once the song is over, and `sung` has the length of each verse that has ended.
// `choices` has the strokes that were judged, and `seed` decides when Effie daydreams.
pub type Waulking {
  pub readonly cloth: Cloth,
  pub readonly verse: Verse?,
  pub readonly sung: List<Lines> = [],
  pub readonly strokes: List<Stroke> = [],
  pub readonly choices: List<Choice> = [],
  pub readonly seed: u32,
}
  // The song never stops while the cloth is more than 5 cm too long.
  claim @verse is not none or leader.shrinking_needed(@cloth) <= 50
  // The cloth has moved one section for each beat that the player kept, and at no other time.
  claim @cloth.passes == @strokes.count(stroke => stroke != :miss)
  // Each verse has taken four beats to a line.
  claim @strokes.size == 4 * @sung.sum() + (@verse?.beat else 0)
  // A verse that's about to begin has the length that the cloth calls for.
  claim if @verse is some(verse) and verse.beat == 0 {
    leader.lines_for(leader.shrinking_needed(@cloth)) == verse.lines
  }
  // Keeping time brings the song to an end, even with no help from the neighbors. A section loses
  // at least a millimeter each time that it's passed on, so 156 rounds leave too little for a new
  // verse.
  claim every section in 0..section_count {
    @cloth.lengths[section] <= max(540, 760 - (@cloth.passes + 11 - section) / 12)
  }
  claim if @verse is some(verse) { @cloth.passes - verse.beat < 156 * 12 }
  claim every method { is_nowhere_longer(@cloth, old @cloth) }

pub fn Waulking.new(lengths: [cloth.Length; section_count], seed: u32) -> Waulking {
  claim result.cloth.lengths == lengths and result.strokes.is_empty() and result.choices.is_empty()

  woven = Cloth(lengths)
  Waulking { cloth: woven, verse: leader.next_verse(woven), seed }
}

// A number that differs from beat to beat, and from one waulking to the next.
fn Waulking.luck(self) -> Int { (Int(@seed) << 20) + @strokes.size }

// The thumps that the neighbors give on this beat. One who's dreaming gives none.
pub fn Waulking.neighbors_thumps(self) -> List<Thump> {
  claim every thump in result { thump.place != 0 and sounds_like(thump, @cloth) }

  // Each neighbor thumps as hard as her habit says, at her own place, and nobody else thumps.
  claim if @verse is some(verse) {
    every neighbor: Neighbor {
      force_at(neighbor.place, result)
        == neighbor.force(verse, @cloth.section_at(neighbor.place), @luck())
    }
  }

  claim every thump in result {
    thump.force > 0 and (any neighbor: Neighbor { neighbor.place == thump.place })
  }

  claim result.sum(thump => Int(thump.force)) <= 18

  verse = @verse else return []
  var thumps = List<Thump>()
  for neighbor in Neighbor.all {
    force = neighbor.force(verse, @cloth.section_at(neighbor.place), @luck())
    if force > 0 { thumps.push(thump_on(@cloth, neighbor.place, force)) }
  }

  thumps
}

// The force with which these thumps land on a place.
pub spec fn force_at(place: Int, thumps: [Thump]) -> Int {
  thumps.sum(thump => if thump.place == place { Int(thump.force) } else { 0 })
}

// On any two tries at a cloth, Effie does the same on each sung beat, however they've been played.
pub proof fn effie_ignores_the_player(a: Waulking, b: Waulking) {
  require a.seed == b.seed and a.strokes.size == b.strokes.size
  require a.verse is not none and b.verse is not none
  claim force_at(Neighbor.effie.place, a.neighbors_thumps())
    == force_at(Neighbor.effie.place, b.neighbors_thumps())
}

// Whether `after` is the cloth of `before` with one beat's work done. The player's section has had
// just the player's stroke, and each of the others just the thumps that are heard at its place.
pub spec fn is_struck(after: Cloth, before: Waulking, stroke: Stroke) -> Bool {
  every place in 0..section_count {
    force = if place == 0 { Int(stroke.force) } else { force_at(place, before.neighbors_thumps()) }
    section = before.cloth.section_at(place)
    after.lengths[section] == max(540, before.cloth.lengths[section] - force)
  }
}

// The cloth once everyone has struck it on this beat, before it's passed.
pub fn Waulking.struck_cloth(self, stroke: Stroke) -> Cloth {
  claim result.passes == @cloth.passes and is_nowhere_longer(result, @cloth)
  claim is_struck(result, self, stroke)

  // One beat lowers the average by under 3 mm, which is why the pats before it can be trusted.
  claim 0 <= @cloth.total() - result.total() <= 28

  thumps = @neighbors_thumps()
  var struck = @cloth
  for at, thump in thumps {
    invariant struck.length_at(0) == @cloth.length_at(0)
    invariant 0 <= @cloth.total() - struck.total() <= thumps[..at].sum(it => Int(it.force))
    invariant every place in 0..section_count {
      struck.length_at(place) == max(540, @cloth.length_at(place) - force_at(place, thumps[..at]))
    }

    struck.strike(thump.place, thump.force)
  }

  struck.strike(0, stroke.force)
  struck
}

// How this stroke would be judged on this beat. After a miss it isn't, since the cloth hasn't moved
// and the pats were of another section.
pub fn Waulking.judge(self, stroke: Stroke) -> Choice? {
  claim (result is none) == (stroke == :miss or @strokes.last() == :miss)
  claim if result is some(judged) { judged == choice_on(@cloth, stroke == :lean) }

  if stroke == :miss or @strokes.last() == :miss { return none }
  choice_on(@cloth, stroke == :lean)
}

// Whether `after` is `before` with one more beat played, on which the player gave this stroke.
pub spec fn is_played(after: Waulking, before: Waulking, stroke: Stroke) -> Bool {
  is_struck(after.cloth, before, stroke)
    and after.cloth.passes == before.cloth.passes + (if stroke == :miss { 0 } else { 1 })
    and 0 <= before.cloth.total() - after.cloth.total() <= 28
    and after.strokes == before.strokes + [stroke]
    and after.choices
      == if before.judge(stroke) is some(judged) {
        before.choices + [judged]
      } else {
        before.choices
      }
}

// Everyone strikes, and the cloth is passed unless the player has missed. The song goes on either
// way.
pub fn Waulking.play_beat(edit self, stroke: Stroke) {
  claim if old @verse is none { identical(self, old self) }
  claim if old @verse is not none { is_played(self, old self, stroke) }

  // A verse keeps its length to its end, and the next one is picked from the cloth as it is then.
  claim if old @verse is some(verse) {
    @verse?.lines
      == if verse.is_on_last_beat() {
        leader.lines_for(leader.shrinking_needed(@cloth))
      } else {
        some(verse.lines)
      }
  }

  claim if old @verse is some(verse) {
    @sung == if verse.is_on_last_beat() { old @sung + [verse.lines] } else { old @sung }
  }

  verse = @verse else return
  judged = @judge(stroke)
  var worked = @struck_cloth(stroke)
  if stroke != :miss { worked.pass() }
  @cloth = worked
  @strokes.push(stroke)
  if judged is some(it) { @choices.push(it) }
  if verse.is_on_last_beat() {
    @sung.push(verse.lines)
    @verse = leader.next_verse(@cloth)
  } else {
    @verse = Verse { ..verse, beat: verse.beat + 1 }
  }
}

// What these strokes make of a cloth, from the loom.
pub spec fn replayed(
  lengths: [cloth.Length; section_count],
  seed: u32,
  strokes: [Stroke],
) -> Waulking {
  latest = strokes.last() else return Waulking(lengths, seed)
  after_beat(replayed(lengths, seed, strokes[..strokes.size - 1]), latest)
}

// A spec function can't call a method that edits, so `replayed` goes through this.
fn after_beat(before: Waulking, stroke: Stroke) -> Waulking {
  var played = before
  played.play_beat(stroke)
  played
}
