// A waulking in real time, which turns presses into strokes. Times are in milliseconds.
//
// A beat begins as the cloth starts to move, and lands a little later, when everyone thumps. It's
// played out on the cloth as it ends, by when any press is known to be a tap or a lean.
import ./cloth { Cloth, is_nowhere_longer }
import ./tweed { Tweed, quickest_beat_ms }
import ./waulking { Stroke, Waulking }

pub const landing_ms = 220
pub const leeway_ms = 150
pub const lean_ms = 270
pub const count_in_beats = 4

// Even the latest press has time to become a lean.
claim landing_ms + leeway_ms + lean_ms <= quickest_beat_ms

pub type Timing = early | on_beat | late

// What the player's hands have done in this beat.
pub type Hands = raised | pressing(since: Int) | lifted(Stroke)

// `counts_left` is how many beats, with this one, the leader has still to count before the singing.
// `is_passing` says whether this beat began with a pass.
pub type Session {
  pub readonly tweed: Tweed,
  pub readonly woven: Cloth,
  pub readonly waulking: Waulking,
  pub readonly counts_left: Size = count_in_beats,
  pub readonly elapsed: Int = 0,
  pub readonly hands: Hands = :raised,
  pub readonly is_passing: Bool = false,
}

pub fn Session.new(tweed: Tweed, seed: u32) -> Session {
  fresh = Waulking(tweed.weave(seed), seed)
  Session { tweed, woven: fresh.cloth, waulking: fresh }
}

pub fn Session.beat_ms(self) -> Int { @tweed.beat_ms(@waulking.sung.size) }

pub fn Session.is_over(self) -> Bool { @waulking.verse is none }

pub fn Session.is_singing(self) -> Bool { @counts_left == 0 and not @is_over() }

// What this beat would count as, if it ended now.
pub fn Session.stroke(self) -> Stroke {
  match @hands {
    :raised => :miss
    :pressing(since) => if @elapsed - since >= lean_ms { :lean } else { :tap }
    :lifted(stroke) => stroke
  }
}

// The cloth with the work that has been done so far in this beat.
pub fn Session.cloth(self) -> Cloth {
  has_landed = @is_singing() and @elapsed >= landing_ms
  if has_landed { @waulking.struck_cloth(@stroke()) } else { @waulking.cloth }
}

// Returns none if the press is beside the point, since nobody's singing or the beat has been kept.
pub fn Session.press(edit self) -> Timing? {
  claim identical(@waulking, old @waulking)

  if not @is_singing() { return none }
  lateness = @elapsed - landing_ms
  if lateness < -leeway_ms or lateness > @beat_ms() / 2 { return :early }
  if @hands != :raised { return none }
  if lateness > leeway_ms { return :late }
  @hands = :pressing(@elapsed)
  :on_beat
}

pub fn Session.release(edit self) {
  claim identical(@waulking, old @waulking)

  if @hands is :pressing(_) { @hands = :lifted(@stroke()) }
}

// Returns true if a new beat has begun. However long the page has stalled, only one beat ends.
pub fn Session.advance(edit self, ms: Size) -> Bool {
  claim is_nowhere_longer(@waulking.cloth, old @waulking.cloth)
  claim 0 <= @waulking.cloth.passes - old @waulking.cloth.passes <= 1

  overrun = @elapsed + ms - @beat_ms()
  @elapsed = min(@elapsed + ms, @beat_ms())
  if overrun < 0 { return false }
  @end_beat()
  @elapsed = min(overrun, landing_ms)
  true
}

// Breaks off, to come back in after a count. A beat that has been struck is played out, so that its
// work isn't undone, and any other is sung again.
pub fn Session.break_off(edit self) {
  claim is_nowhere_longer(@waulking.cloth, old @waulking.cloth)
  claim 0 <= @waulking.cloth.passes - old @waulking.cloth.passes <= 1

  if @elapsed >= landing_ms or @hands != :raised { @end_beat() }
  @elapsed = 0
  @is_passing = false
  @counts_left = count_in_beats
}

fn Session.end_beat(edit self) {
  @is_passing = @hands != :raised
  if @counts_left > 0 {
    @counts_left -= 1
  } else {
    @waulking.play_beat(@stroke())
    if @waulking.verse?.beat == 0 { @counts_left = count_in_beats }
  }

  @hands = :raised
}
