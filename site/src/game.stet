// The page's state, and the clock that drives it.
import ./bests
import ./music/score { Cue }
import ./music/speaker { Speaker }
import ./rules/choice { Outcome }
import ./rules/measure
import ./rules/mode { Mode }
import ./rules/session { Session, Timing }
import ./rules/tweed { Tweed }

pub type Phase = welcome | playing | paused | measured

// Something that the player can press with.
pub type Input = key(Text) | pointer(Int)

// The circle stops to wait for a player who has pressed nothing for this many beats.
const patience = 8

pub var phase = Phase.welcome
pub var now = Session(:crotal, new_seed())

pub var mode = Mode.chalk

// The kind of song that "By ear alone" is set to. A lesson takes no notice of it, and leaves it be.
pub var chosen_mode = Mode.chalk

// How the latest press was timed, until a count or a beat without one has gone by.
pub var timing: Timing? = none

// What a lesson says of the latest choice, until the player presses again or lets a beat go by.
pub var remark: Outcome? = none

// What the player last kept a beat with. Letting go of anything else doesn't end a lean.
var holder: Input? = none

// The frame time that the session has been brought up to.
var clock: F64? = none

// How many beats have been sung since the player last pressed anything.
var idle_beats = 0

// Only a finished song is measured, and only an unworked cloth is offered.
tested claim @phase != :measured or @now.is_over()
tested claim @phase != :welcome or (@now.waulking.strokes.is_empty() and @mode == @chosen_mode)
tested claim @chosen_mode != :lesson

// A cloth that has been measured is only ever played with chalk.
tested claim @now.last_try is none or @mode == :chalk

// The player is never told that they're keeping time when the latest beat was missed.
tested claim if @phase == :playing and @timing == :on_beat {
  @now.hands != :raised or @now.waulking.strokes.last() is some(:tap | :lean)
}

// Only a lesson has remarks, and never while a press could still become a lean.
tested claim if @phase == :playing and @remark is not none {
  @mode == :lesson and not (@now.hands is :pressing(_, _) and @now.stroke() == :tap)
}

fn new_seed() -> u32 { u32(Random.below(1 << 32)) }

pub fn play() {
  @clock = none
  @timing = none
  @remark = none
  @idle_beats = 0
  @phase = :playing
  Speaker.hush()
  begin_beat()

  // On a phone, the table may have been scrolled out of sight to reach the button.
  Window.scroll("html", 0, 0)
}

pub fn take_lesson() {
  choose(@now.tweed)
  @mode = :lesson
  play()
}

pub fn pause() {
  if @phase != :playing { return }
  @now.break_off()
  Speaker.hush()
  if @now.is_over() { finish() } else { @phase = :paused }
}

fn finish() {
  if @mode.saves_best { bests.record(@now.tweed, @mode, measure.spread(@now.cloth())) }
  @phase = :measured
}

// Shows the first screen, with this cloth on the table.
fn offer(take session: Session) {
  @now = session
  @mode = @chosen_mode
  @phase = :welcome
}

pub fn choose(tweed: Tweed) { offer(Session(tweed, new_seed())) }

// The cloth that's on the table has had its chalk on show, so it can't be played by ear.
pub fn set_by_ear(is_on: Bool) {
  @chosen_mode = if is_on { :by_ear } else { :chalk }
  if is_on { choose(@now.tweed) } else { offer(@now) }
}

pub fn start_over() { choose(@now.tweed) }

// The measuring has shown this cloth's lengths and shades, so it can't be played by ear.
pub fn try_again() {
  @chosen_mode = :chalk
  offer(@now.again())
}

pub fn press(input: Input, time: F64) {
  catch_up(time)
  if @phase != :playing { return }
  @idle_beats = 0
  @remark = none
  Speaker.play([Cue { sound: :thump(score.players_thump(@now)) }])
  judged = @now.press(lag: lag_of(time)) else return
  @timing = judged
  if judged == :on_beat { @holder = input }
}

pub fn release(input: Input, time: F64) {
  if @holder != input { return }
  catch_up(time)
  before = copy @now
  @now.release(lag: lag_of(time))
  squeeze_if_leaned(before)
  remark_if_chosen(before)
}

// How far the frames have run ahead of an event. A touch is usually a frame or two behind them.
fn lag_of(time: F64) -> Size { ((@clock else time) - time).to_int_clamped(0, 1000) }

// Presses call this as well as frames, so that a slow screen doesn't make a player late.
fn catch_up(time: F64) {
  if @phase != :playing or @now.is_over() { return }
  since = @clock else time
  ms = (time - since).to_int_clamped(0, 1000)
  @clock = max(since + F64(ms), time - 1.0)
  advance(ms)
}

fn advance(ms: Size) {
  before = copy @now
  is_new_beat = @now.advance(ms)
  squeeze_if_leaned(before)
  remark_if_chosen(before)
  if not is_new_beat { return }
  if not @now.is_passing { @remark = none }
  begin_beat()
  if before.is_singing() { notice_idleness() } else { @timing = none }
}

// A device may report its delay only once sound has begun, or change it, so it's asked each time.
fn begin_beat() {
  @now.allow_for(Speaker.delay_ms())
  pats = if @mode.has_pats { score.pat_cues(@now) } else { [] }
  Speaker.play(score.beat_cues(@now) + pats)
}

// The tone is worked out from `before`, since the section may have been passed on by now.
fn squeeze_if_leaned(before: Session) {
  if @now.leans() > before.leans() {
    Speaker.play([Cue { sound: :squeeze(score.players_squeeze(before)) }])
  }
}

fn remark_if_chosen(before: Session) {
  if @mode.has_remarks and @now.choices().size > before.choices().size {
    @remark = @now.choices().last()?.outcome
  }
}

fn notice_idleness() {
  if @idle_beats > 0 { @timing = none }
  @idle_beats += 1
  if @idle_beats >= patience { pause() }
}

task keep_time {
  run while @phase == :playing

  while not @now.is_over() { catch_up(await Window.next_frame()) }

  // This gives the player time to stop tapping, before there are buttons to hit by mistake.
  await sleep(2500ms)
  finish()
}

// A window in the background isn't told when a key is let go, and may get no frames.
task pause_when_away {
  run while @phase == :playing

  await Window.wait_for(["blur", "visibilitychange"])
  pause()
}
