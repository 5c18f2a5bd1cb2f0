// A waulking in real time, which turns presses into strokes. Times are in milliseconds.
//
// A beat begins as the cloth starts to move, and lands a little later, when everyone thumps. It's
// played out on the cloth as it ends, by when any press is known to be a tap or a lean. Its sounds
// aren't known until it begins, so on a device that's slow to play them, it has to land later.
//
// A press or a release can reach the page after a later frame has. Its `lag` is how long before the
// session's present time it really happened.
import ./choice { Choice }
import ./cloth { Cloth, is_nowhere_longer }
import ./measure
import ./tweed { Tweed }
import ./waulking { Stroke, Waulking, is_played, is_struck }

pub const leeway_ms = 150
pub const lean_ms = 270
pub const count_in_beats = 4

pub const longest_delay_ms = 400

// The usual landing has room for a delay of up to `usual_delay_ms`.
const usual_landing_ms = 220
const usual_delay_ms = 200

// With a longer delay, the page has this long to notice that a beat has begun, and send its sounds.
// It's all that the latest lean leaves to spare, in a beat that lasts the delay plus 450 ms. The
// claims promise only 20 ms, since they cover every delay, and the usual landing leaves just that
// after a delay of 200.
const sending_ms = 30

// In the singing, a delay may be this much over what's allowed for before the player is warned.
const unwarned_ms = 50

// How long a device takes to play a sound, as far as that's allowed for.
pub type AllowedDelay = Int where 0 <= it <= longest_delay_ms

pub type Timing = early | on_beat | late

// What the player's hands have done in this beat. A press that isn't let go is shown as a lean from
// `leans_at`, which allows for its release being as slow to arrive as it was itself.
pub type Hands = raised | pressing(since: Int, leans_at: Int) | lifted(Stroke)

// `counts_left` is how many beats, with this one, the leader has still to count before the singing.
// `is_passing` says whether this beat began with a pass. `allowed_delay_ms` is what the latest
// count took up of the delay that the device reported. `last_try` is the spread of the previous
// song on this cloth, and is kept here so that it goes when the cloth does.
pub type Session {
  pub readonly tweed: Tweed,
  pub readonly woven: Cloth,
  pub readonly waulking: Waulking,
  pub readonly counts_left: Size = count_in_beats,
  pub readonly elapsed: Int = 0,
  pub readonly hands: Hands = :raised,
  pub readonly is_passing: Bool = false,
  pub readonly allowed_delay_ms: AllowedDelay = 0,
  pub readonly last_try: Size? = none,
}
  // A beat is only ever kept while it's being sung, and by a press that was in time.
  claim @hands == :raised or (@counts_left == 0 and @waulking.verse is not none)
  claim if @hands is :pressing(since, _) {
    (since - @landing_ms()).abs() <= 150 and since <= @elapsed
  }
  // A press is never shown as a lean in under 270 ms, and is one if it outlasts its beat.
  claim if @hands is :pressing(since, leans_at) { since + 270 <= leans_at <= @beat_ms() }
  claim @hands != :lifted(:miss)
  // No section is ever longer than it was woven, or than it was shown a moment ago.
  claim is_nowhere_longer(@waulking.cloth, @woven)
  claim every pub method { is_nowhere_longer(@cloth(), old @cloth()) }
  // A choice is never judged while its press could still become a lean, so none is taken back.
  claim every pub method { @choices().starts_with(old @choices()) }
  claim every method { @woven == old @woven and @tweed == old @tweed }
  claim every method {
    @waulking.seed == old @waulking.seed and @last_try == old @last_try
  }
  // Nothing but the strokes shapes a cloth: not their timing, a pause, a delay or an earlier try.
  claim identical(@waulking, waulking.replayed(@woven.lengths, @waulking.seed, @waulking.strokes))

pub fn Session.new(tweed: Tweed, seed: u32) -> Session {
  claim result.woven == result.waulking.cloth and result.tweed == tweed and not result.is_singing()
  claim result.woven.lengths == tweed.weave(seed) and result.last_try is none

  fresh = Waulking(tweed.weave(seed), seed)
  Session { tweed, woven: fresh.cloth, waulking: fresh }
}

// Another try at this cloth, from the loom, once its song is over.
pub fn Session.again(self) -> Session {
  require @is_over()
  claim result.tweed == @tweed and result.woven.lengths == @woven.lengths
  claim result.cloth().lengths == @woven.lengths and result.cloth().section_at(0) == 0
  claim result.waulking.seed == @waulking.seed and result.counts_left == 4
  claim result.waulking.sung.is_empty() and result.waulking.strokes.is_empty()
  claim result.choices().is_empty()
  claim result.last_try == some(measure.spread(@waulking.cloth))

  fresh = Waulking(@woven.lengths, @waulking.seed)
  Session { tweed: @tweed, woven: fresh.cloth, waulking: fresh, last_try: measure.spread(@cloth()) }
}

// Any two tries at a cloth that have had the same strokes have the same bolt and the same figures.
pub proof fn same_strokes_give_the_same_bolt(a: Session, b: Session) {
  require a.woven.lengths == b.woven.lengths and a.waulking.seed == b.waulking.seed
  require a.waulking.strokes == b.waulking.strokes
  claim identical(a.waulking, b.waulking)
}

// When in the beat everyone thumps, which is the moment that presses are judged by.
pub fn Session.landing_ms(self) -> Int {
  // A sound that's sent in the beat's first 20 ms can be heard by then.
  claim result >= 20 + @allowed_delay_ms
  claim result == if @allowed_delay_ms <= 200 { 220 } else { @allowed_delay_ms + 30 }

  if @allowed_delay_ms <= usual_delay_ms {
    usual_landing_ms
  } else {
    @allowed_delay_ms + sending_ms
  }
}

pub fn Session.beat_ms(self) -> Int {
  // Even the latest press has time to become a lean.
  claim @landing_ms() + 150 + 270 <= result

  // Only a delay of over 200 ms slows the song, and only to that delay plus 450 ms.
  spec usual = @tweed.beat_ms(@waulking.sung.size)
  claim usual
    <= result
    <= if @allowed_delay_ms <= 200 { usual } else { max(usual, @allowed_delay_ms + 450) }

  max(@tweed.beat_ms(@waulking.sung.size), @landing_ms() + leeway_ms + lean_ms)
}

// Takes up the delay that the device reports, but only during a count. In the singing, that would
// jolt the beat, and could take back one that had landed.
pub fn Session.allow_for(edit self, reported_ms: Size) {
  claim @allowed_delay_ms
    == if @counts_left > 0 { min(reported_ms, 400) } else { old @allowed_delay_ms }
  claim identical(self, Session { ..old self, allowed_delay_ms: @allowed_delay_ms })

  if @counts_left > 0 { @allowed_delay_ms = min(reported_ms, longest_delay_ms) }
}

// Whether the player should be warned of the delay that the device reports.
pub fn Session.is_sound_late(self, reported_ms: Size) -> Bool {
  // With no warning, a sound that's sent in a sung beat's first 20 ms is at most 50 ms late.
  claim if @is_singing() and not result { 20 + reported_ms - @landing_ms() <= 50 }

  // A delay of over 400 ms is always warned of. Any other is just when it has outgrown a verse.
  claim if reported_ms > 400 { result }
  claim if reported_ms <= 400 {
    result == (@is_singing() and reported_ms > 250 and reported_ms > @allowed_delay_ms + 50)
  }

  allowance = max(@allowed_delay_ms, usual_delay_ms)
  reported_ms > longest_delay_ms or (@is_singing() and reported_ms > allowance + unwarned_ms)
}

pub fn Session.is_over(self) -> Bool { @waulking.verse is none }

pub fn Session.is_singing(self) -> Bool {
  claim result == (@counts_left == 0 and @waulking.verse is not none)

  @counts_left == 0 and not @is_over()
}

// The stroke that these hands have given, by this time in the beat.
spec fn stroke_by(time: Int, hands: Hands) -> Stroke {
  if hands is :lifted(stroke) { return stroke }
  :pressing(_, leans_at) = hands else return :miss
  if time < leans_at { :tap } else { :lean }
}

// What this beat would count as, if it ended now.
pub fn Session.stroke(self) -> Stroke {
  claim result == stroke_by(@elapsed, @hands)

  match @hands {
    :raised => :miss
    :pressing(_, leans_at) => if @elapsed >= leans_at { :lean } else { :tap }
    :lifted(stroke) => stroke
  }
}

// How many leans the player has given, counting one in this beat.
pub fn Session.leans(self) -> Int {
  @waulking.strokes.count(stroke => stroke == :lean) + (if @stroke() == :lean { 1 } else { 0 })
}

// The choices that have been judged, counting one in this beat if it's known to be a tap or a lean.
pub fn Session.choices(self) -> List<Choice> {
  spec is_known = @hands is :lifted(_) or @stroke() == :lean
  claim result
    == if is_known and @waulking.judge(@stroke()) is some(it) {
      @waulking.choices + [it]
    } else {
      @waulking.choices
    }

  if @hands is :pressing(_, _) and @stroke() == :tap { return @waulking.choices }
  judged = @waulking.judge(@stroke()) else return @waulking.choices
  @waulking.choices + [judged]
}

// The cloth with the work that has been done so far in this beat.
pub fn Session.cloth(self) -> Cloth {
  claim result.passes == @waulking.cloth.passes and is_nowhere_longer(result, @waulking.cloth)
  claim if @is_singing() and @elapsed >= @landing_ms() {
    is_struck(result, @waulking, @stroke())
  } else {
    result == @waulking.cloth
  }

  has_landed = @is_singing() and @elapsed >= @landing_ms()
  if has_landed { @waulking.struck_cloth(@stroke()) } else { @waulking.cloth }
}

// Returns none if the press is beside the point, since nobody's singing or the beat has been kept.
pub fn Session.press(edit self, lag: Size = 0) -> Timing? {
  claim identical(@waulking, old @waulking)

  // The first press within 150 ms of the landing keeps the beat, and no other changes anything.
  spec is_in_time = old @is_singing() and (old @elapsed - lag - old @landing_ms()).abs() <= 150
  claim (result == :on_beat) == (is_in_time and old @hands == :raised)
  claim if result == :on_beat {
    @hands == :pressing(@elapsed - lag, min(@elapsed + 270, @beat_ms()))
  } else {
    @hands == old @hands
  }

  claim identical(self, Session { ..old self, hands: @hands })

  if not @is_singing() { return none }
  made_at = @elapsed - lag
  lateness = made_at - @landing_ms()
  if lateness < -leeway_ms or lateness > @beat_ms() / 2 { return :early }
  if @hands != :raised { return none }
  if lateness > leeway_ms { return :late }
  @hands = :pressing(made_at, min(@elapsed + lean_ms, @beat_ms()))
  :on_beat
}

pub fn Session.release(edit self, lag: Size = 0) {
  claim identical(@waulking, old @waulking)

  // A press that was held for 270 ms is a lean. Any other stays as it has been shown, since the
  // cloth can't grow back.
  spec is_long = old @hands is :pressing(since, _) and old @elapsed - lag - since >= 270
  claim @hands is not :pressing(_, _)
  claim @stroke() == if is_long { Stroke.lean } else { old @stroke() }
  claim identical(self, Session { ..old self, hands: @hands })

  :pressing(since, _) = @hands else return
  held = @elapsed - lag - since
  @hands = :lifted(if held >= lean_ms { :lean } else { @stroke() })
}

// Returns true if a new beat has begun. However long the page has stalled, only one beat ends.
pub fn Session.advance(edit self, ms: Size) -> Bool {
  spec time = old @elapsed + ms
  claim result == (time >= old @beat_ms())
  claim if not result { identical(self, Session { ..old self, elapsed: @elapsed }) }
  claim if result {
    has_ended_beat(self, old self, stroke_by(old @beat_ms(), old @hands))
  }

  // The cloth is seen to slide if, and only if, it has been passed.
  claim if result {
    @is_passing == (@waulking.cloth.passes > old @waulking.cloth.passes)
  }

  // A count runs down by one on each beat, and only a new verse starts another.
  claim if result and old @counts_left > 0 { @counts_left == old @counts_left - 1 }
  claim if result and old @is_singing() {
    @counts_left == if @waulking.verse?.beat == 0 { 4 } else { 0 }
  }

  // Short of a stall, no time is lost or gained, so the beat doesn't drift.
  claim @allowed_delay_ms == old @allowed_delay_ms
  claim @elapsed == if result { min(time - old @beat_ms(), @landing_ms()) } else { time }

  overrun = @elapsed + ms - @beat_ms()
  @elapsed = min(@elapsed + ms, @beat_ms())

  // Time passing only lands the beat, or turns a tap into a lean. This step keeps the proof quick.
  prove is_nowhere_longer(@cloth(), old @cloth())
  if overrun < 0 { return false }
  @end_beat()
  @elapsed = min(overrun, @landing_ms())
  true
}

// Breaks off, to come back in after a count. A beat that has been struck is played out, so that its
// work isn't undone, and any other is sung again.
pub fn Session.break_off(edit self) {
  claim if old @elapsed >= old @landing_ms() or old @hands != :raised {
    has_ended_beat(self, old self, old @stroke())
  } else {
    identical(@waulking, old @waulking)
  }

  claim @counts_left == 4 and @elapsed == 0 and not @is_passing

  if @elapsed >= @landing_ms() or @hands != :raised { @end_beat() }
  @elapsed = 0
  @is_passing = false
  @counts_left = count_in_beats
}

// A beat that was sung has been played with this stroke, and one of a count has changed nothing.
spec fn has_ended_beat(after: Session, before: Session, stroke: Stroke) -> Bool {
  after.hands == :raised
    and if before.is_singing() {
      is_played(after.waulking, before.waulking, stroke)
    } else {
      identical(after.waulking, before.waulking)
    }
}

fn Session.end_beat(edit self) {
  // The work that has been shown is all kept.
  claim is_nowhere_longer(@waulking.cloth, old @cloth())

  @is_passing = @hands != :raised
  if @counts_left > 0 {
    @counts_left -= 1
  } else {
    @waulking.play_beat(@stroke())
    if @waulking.verse?.beat == 0 { @counts_left = count_in_beats }
  }

  @hands = :raised
}
