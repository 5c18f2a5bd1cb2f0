// The song that's on the table. This keeps it up with the page's clock, and makes it heard.
import ./music/score { Cue }
import ./music/speaker { Speaker }
import ./rules/feedback { Feedback }
import ./rules/frame_clock { FrameClock }
import ./rules/mode { Mode }
import ./rules/session { Session }
import ./rules/tweed { Tweed }

pub var now = on_new_cloth(:crotal)
pub var mode = Mode.chalk
pub var feedback = Feedback()
var clock = FrameClock()

pub fn on_new_cloth(tweed: Tweed) -> Session { Session(tweed, u32(Random.below(1 << 32))) }

pub fn lay_out(take session: Session, kind: Mode) {
  @now = session
  @mode = kind
}

// Starts the song, or takes it up again after a break.
pub fn count_in() {
  @clock = FrameClock()
  @feedback = Feedback()
  Speaker.hush()
  begin_beat()
}

pub fn break_off() {
  @now.break_off()
  Speaker.hush()
}

// Returns true if this press has kept the beat.
pub fn press(time: F64) -> Bool {
  Speaker.play([Cue { sound: :thump(score.players_thump(@now)) }])
  timing = @now.press(lag: @clock.lag_of(time))
  @feedback.note_press(timing)
  timing == :on_beat
}

pub fn release(time: F64) {
  settle_stroke(session => session.release(lag: @clock.lag_of(time)))
}

pub fn advance_to(time: F64) {
  ms = @clock.move_to(time)
  was_sung = @now.is_singing()
  is_new_beat = settle_stroke(session => session.advance(ms))
  if not is_new_beat { return }
  @feedback.note_end_of_beat(was_sung, was_kept: @now.is_passing)
  begin_beat()
}

// Takes a step that may settle whether a press is a tap or a lean. If it does, a lean squeezes out
// water, and a lesson makes its remark.
fn settle_stroke<T>(step: fn(edit Session) -> T) -> T {
  before = copy @now
  answer = step(edit @now)

  // The tone is worked out from `before`, since the section may have been passed on by now.
  if @now.leans() > before.leans() {
    Speaker.play([Cue { sound: :squeeze(score.players_squeeze(before)) }])
  }

  if @mode.has_remarks and @now.choices().get(before.choices().size) is some(latest) {
    @feedback.note_choice(latest.outcome)
  }

  answer
}

// A device may report its delay only once sound has begun, or change it, so it's asked each time.
fn begin_beat() {
  @now.allow_for(Speaker.reported_delay_ms())
  pats = if @mode.has_pats { score.pat_cues(@now) } else { [] }
  Speaker.play(score.beat_cues(@now) + pats)
}
