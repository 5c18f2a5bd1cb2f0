// The page's state, and the clock that drives it.
import ./bests
import ./music/score { Cue }
import ./music/speaker { Speaker }
import ./rules/feedback { Feedback }
import ./rules/frame_clock { FrameClock }
import ./rules/measure
import ./rules/mode { Mode }
import ./rules/session { Session }
import ./rules/tweed { Tweed }

pub type Phase = welcome | playing | paused | measured

// Something that the player can press with.
pub type Input = key(Text) | pointer(Int)

pub var phase = Phase.welcome
pub var now = Session(:crotal, new_seed())

pub var mode = Mode.chalk

// The kind of song that "By ear alone" is set to. A lesson takes no notice of it, and leaves it be.
pub var chosen_mode = Mode.chalk

pub var feedback = Feedback()
var clock = FrameClock()

// What the player last kept a beat with. Letting go of anything else doesn't end a lean.
var holder: Input? = none

// Only a finished song is measured, and only an unworked cloth is offered.
tested claim @phase != :measured or @now.is_over()
tested claim @phase != :welcome or (@now.waulking.strokes.is_empty() and @mode == @chosen_mode)
tested claim @chosen_mode != :lesson

// A cloth that has been measured is only ever played with chalk.
tested claim @now.last_try is none or @mode == :chalk

// The player is never told that they're keeping time when the latest beat was missed.
tested claim if @phase == :playing and @feedback.timing == :on_beat {
  @now.hands != :raised or @now.waulking.strokes.last() is some(:tap | :lean)
}

// Only a lesson has remarks, and never while a press could still become a lean.
tested claim if @phase == :playing and @feedback.remark is not none {
  @mode == :lesson and not (@now.hands is :pressing(_, _) and @now.stroke() == :tap)
}

fn new_seed() -> u32 { u32(Random.below(1 << 32)) }

pub fn play() {
  @clock = FrameClock()
  @feedback = Feedback()
  @phase = :playing
  Speaker.hush()
  begin_beat()

  // On a phone, the table may have been scrolled out of sight to reach the button.
  Window.scroll("html", 0, 0)
}

pub fn take_lesson() {
  choose(@now.tweed)
  @mode = :lesson
  play()
}

pub fn pause() {
  if @phase != :playing { return }
  @now.break_off()
  Speaker.hush()
  if @now.is_over() { finish() } else { @phase = :paused }
}

fn finish() {
  if @mode.saves_best {
    bests.record(@now.tweed, @mode, measure.spread(@now.cloth()))
  }

  @phase = :measured
}

// Shows the first screen, with this cloth on the table.
fn offer(take session: Session) {
  @now = session
  @mode = @chosen_mode
  @phase = :welcome
}

pub fn choose(tweed: Tweed) { offer(Session(tweed, new_seed())) }

// The cloth that's on the table has had its chalk on show, so it can't be played by ear.
pub fn set_by_ear(is_on: Bool) {
  @chosen_mode = if is_on { :by_ear } else { :chalk }
  if is_on { choose(@now.tweed) } else { offer(@now) }
}

pub fn start_over() { choose(@now.tweed) }

// The measuring has shown this cloth's lengths and shades, so it can't be played by ear.
pub fn try_again() {
  @chosen_mode = :chalk
  offer(@now.again())
}

pub fn press(input: Input, time: F64) {
  catch_up(time)
  if @phase != :playing { return }
  Speaker.play([Cue { sound: :thump(score.players_thump(@now)) }])
  timing = @now.press(lag: @clock.lag_of(time))
  @feedback.note_press(timing)
  if timing == :on_beat { @holder = input }
}

pub fn release(input: Input, time: F64) {
  if @holder != input { return }
  catch_up(time)
  settle_stroke(session => session.release(lag: @clock.lag_of(time)))
}

// Presses call this as well as frames, so that a slow screen doesn't make a player late.
fn catch_up(time: F64) {
  if @phase != :playing or @now.is_over() { return }
  ms = @clock.move_to(time)
  was_sung = @now.is_singing()
  is_new_beat = settle_stroke(session => session.advance(ms))
  if not is_new_beat { return }
  @feedback.note_end_of_beat(was_sung, was_kept: @now.is_passing)
  begin_beat()
  if @feedback.has_player_stopped() { pause() }
}

// Takes a step that may settle whether a press is a tap or a lean. If it does, a lean squeezes out
// water, and a lesson makes its remark.
fn settle_stroke<T>(step: fn(edit Session) -> T) -> T {
  before = copy @now
  answer = step(edit @now)

  // The tone is worked out from `before`, since the section may have been passed on by now.
  if @now.leans() > before.leans() {
    Speaker.play([Cue { sound: :squeeze(score.players_squeeze(before)) }])
  }

  if @mode.has_remarks and @now.choices().get(before.choices().size) is some(latest) {
    @feedback.note_choice(latest.outcome)
  }

  answer
}

// A device may report its delay only once sound has begun, or change it, so it's asked each time.
fn begin_beat() {
  @now.allow_for(Speaker.delay_ms())
  pats = if @mode.has_pats { score.pat_cues(@now) } else { [] }
  Speaker.play(score.beat_cues(@now) + pats)
}

task keep_time {
  run while @phase == :playing

  while not @now.is_over() { catch_up(await Window.next_frame()) }

  // This gives the player time to stop tapping, before there are buttons to hit by mistake.
  await sleep(2500ms)
  finish()
}

// A window in the background isn't told when a key is let go, and may get no frames.
task pause_when_away {
  run while @phase == :playing

  await Window.wait_for(["blur", "visibilitychange"])
  pause()
}
