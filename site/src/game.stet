// Which screen is showing, and which song the player has chosen. song.stet plays it.
import ./bests
import ./rules/measure
import ./rules/mode { Mode }
import ./rules/session { Session }
import ./rules/tweed { Tweed }
import ./song

pub type Phase = welcome | playing | paused | measured

pub var phase = Phase.welcome

// The kind of song that "By ear alone" is set to. A lesson takes no notice of it, and leaves it be.
pub var chosen_mode = Mode.chalk

// Only a finished song is measured, and only an unworked cloth is offered, for the chosen song.
tested claim @phase != :measured or song.now.is_over()

tested claim if @phase == :welcome {
  song.now.waulking.strokes.is_empty() and song.mode == @chosen_mode and song.mode != :lesson
}

// A cloth that has been measured is only ever played with chalk.
tested claim song.now.last_try is none or song.mode == :chalk

// The player is never told that they're keeping time when the latest beat was missed.
tested claim if @phase == :playing and song.feedback.timing == :on_beat {
  song.now.hands != :raised or song.now.waulking.strokes.last() is some(:tap | :lean)
}

// Only a lesson has remarks, and never while a press could still become a lean.
tested claim if @phase == :playing and song.feedback.remark is not none {
  song.mode == :lesson and not (song.now.hands is :pressing(_, _) and song.now.stroke() == :tap)
}

// Shows the first screen, with this cloth on the table.
fn offer(take session: Session) {
  song.lay_out(session, @chosen_mode)
  @phase = :welcome
}

pub fn choose(tweed: Tweed) { offer(song.on_new_cloth(tweed)) }

pub fn start_over() { choose(song.now.tweed) }

// The cloth that's on the table has had its chalk on show, so it can't be played by ear.
pub fn set_by_ear(is_on: Bool) {
  @chosen_mode = if is_on { :by_ear } else { :chalk }
  offer(if is_on { song.on_new_cloth(song.now.tweed) } else { song.now })
}

// The measuring has shown this cloth's lengths and shades, so it can't be played by ear.
pub fn try_again() {
  @chosen_mode = :chalk
  offer(song.now.again())
}

pub fn take_lesson() {
  song.lay_out(song.on_new_cloth(song.now.tweed), :lesson)
  play()
}

pub fn play() {
  @phase = :playing
  song.count_in()

  // On a phone, the table may have been scrolled out of sight to reach the button.
  Window.scroll("html", 0, 0)
}

pub fn pause() {
  if @phase != :playing { return }
  song.break_off()
  if song.now.is_over() { finish() } else { @phase = :paused }
}

fn finish() {
  if song.mode.saves_best {
    bests.record(song.now.tweed, song.mode, measure.spread(song.now.cloth()))
  }

  @phase = :measured
}

// Presses call this as well as frames, so that a slow screen doesn't make a player late.
pub fn catch_up(time: F64) {
  if @phase != :playing or song.now.is_over() { return }
  song.advance_to(time)
  if song.feedback.has_player_stopped() { pause() }
}

task keep_time {
  run while @phase == :playing

  while not song.now.is_over() { catch_up(await Window.next_frame()) }

  // This gives the player time to stop tapping, before there are buttons to hit by mistake.
  await sleep(2500ms)
  finish()
}

// A window in the background isn't told when a key is let go, and may get no frames.
task pause_when_away {
  run while @phase == :playing

  await Window.wait_for(["blur", "visibilitychange"])
  pause()
}
