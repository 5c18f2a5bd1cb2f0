import random

// Crotal's first beats last 880 ms, and land after 220 unless the device is slow.
fn at_first_beat(delay: AllowedDelay = 0) -> Session {
  var session = Session(:crotal, 1)
  session.allow_for(delay)
  for _ in 0..4 { _ = session.advance(880) }
  session
}

pub fn session_on(lengths: [cloth.Length; 12], seed: u32) -> Session {
  Session { tweed: :crotal, woven: Cloth(lengths), waulking: Waulking(lengths, seed) }
}

fn Session.finish_beat(edit self) { _ = @advance(@beat_ms() - @elapsed) }

test "a press keeps the beat if it's within 150 ms of it" {
  (at, timing) = each(
    (69, Timing.early),
    (70, Timing.on_beat),
    (370, Timing.on_beat),
    (371, Timing.late),
    (800, Timing.early),
  )
  var session = at_first_beat()
  _ = session.advance(at)
  expect session.press() == timing
  session.finish_beat()
  expect session.cloth().passes == if timing == :on_beat { 1 } else { 0 }
}

test "a press becomes a lean after 270 ms" {
  (held, stroke) = each((0, Stroke.tap), (269, Stroke.tap), (270, Stroke.lean))
  var session = at_first_beat()
  _ = session.advance(200)
  _ = session.press()
  _ = session.advance(held)
  session.release()
  session.finish_beat()
  expect session.waulking.strokes == [stroke]
}

test "a press that's slow to arrive is timed from when it was made to when it was let go" {
  (held, stroke) = each((269, Stroke.tap), (270, Stroke.lean))
  var session = at_first_beat()
  _ = session.advance(370 + 100)
  expect session.press(lag: 100) == :on_beat
  _ = session.advance(held - 100 + 30)
  session.release(lag: 30)
  expect session.stroke() == stroke
}

test "a lean that has been shown stands, even if it turns out to have been let go sooner" {
  var session = at_first_beat()
  _ = session.advance(220)
  _ = session.press()
  _ = session.advance(270)
  session.release(lag: 100)
  expect session.stroke() == :lean
}

test "a second press in a beat changes nothing" {
  var session = at_first_beat()
  _ = session.advance(100)
  _ = session.press()
  session.release()
  expect session.press() is none
  session.finish_beat()
  expect session.waulking.strokes == [:tap]
}

test "a press that's never let go keeps only one beat" {
  var session = at_first_beat()
  _ = session.advance(220)
  _ = session.press()
  for _ in 0..2 { session.finish_beat() }
  expect session.waulking.strokes == [:lean, :miss]
}

test "nothing happens to the cloth during a count" {
  var session = Session(:crotal, 1)
  _ = session.advance(220)
  expect session.press() is none
  for _ in 0..4 { session.finish_beat() }
  expect session.is_singing() and session.cloth() == session.woven
}

test "each verse is counted in" {
  var session = at_first_beat()
  for _ in 0..31 { session.finish_beat() }
  expect session.is_singing()
  session.finish_beat()
  expect session.counts_left == 4
}

test "breaking off before a beat lands doesn't lose it" {
  var session = at_first_beat()
  _ = session.advance(219)
  session.break_off()
  expect session.waulking.strokes.is_empty() and session.counts_left == 4
}

// The length of each verse's beats, in a song on Minch that's played as late as is in time.
fn minch_with(delay: Size, held: Size, stroke: Stroke) -> List<Int> {
  var session = Session(:minch, 1), beats = List<Int>()
  session.allow_for(delay)
  while not session.is_over() {
    beats.push(session.beat_ms())
    for _ in 0..4 { session.finish_beat() }
    while session.is_singing() {
      (before, strokes) = (session.cloth(), session.waulking.strokes)
      _ = session.advance(session.landing_ms() + 150)
      expect session.press() == :on_beat
      if not session.advance(held) {
        session.release()
        session.finish_beat()
      }

      in_hand = before.section_at(0)
      expect session.waulking.strokes == strokes + [stroke]
      expect session.cloth().passes == before.passes + 1
      expect session.cloth().lengths[in_hand] == before.lengths[in_hand] - stroke.force
    }
  }

  beats
}

test "on a slow device, the latest press can be a tap or a lean in every verse" {
  (delay, beat_ms) = each((300, 750), (400, 850), (500, 850))
  (held, stroke) = each((200, Stroke.tap), (270, Stroke.lean))
  beats = minch_with(delay, held, stroke)
  expect beats.size > 2 and beats.all(it => it == beat_ms)
}

test "a delay of 200 ms or less doesn't slow the song, and a longer one only its quickest beats" {
  expect minch_with(each(0, 200), 0, :tap)[..5] == [700, 680, 660, 640, 640]
  expect minch_with(220, 0, :tap)[..5] == [700, 680, 670, 670, 670]
}

test "a delay that changes during the singing waits for a count" {
  var session = at_first_beat()
  _ = session.advance(220)
  session.allow_for(400)
  expect session.press() == :on_beat
  session.break_off()
  session.allow_for(400)
  expect session.landing_ms() == 430
}

type Step = wait(u8) | stall | press(u8) | release(u8) | break_off | delay(u8)

test "the cloth that's shown never grows or jumps, whatever the player or the device does" (
  first_delay: AllowedDelay,
  steps: List<Step>,
) {
  var session = at_first_beat(delay: first_delay)
  for step in steps {
    before = session.cloth()
    match step {
      :wait(ms) => _ = session.advance(ms)
      :stall => _ = session.advance(5000)
      :press(lag) => _ = session.press(lag: lag)
      :release(lag) => session.release(lag: lag)
      :break_off => session.break_off()
      :delay(half) => session.allow_for(2 * Int(half))
    }

    after = session.cloth()
    expect 0 <= after.passes - before.passes <= 1
    for section, length in after.lengths { expect length <= before.lengths[section] }
  }
}

// Plays a beat from its start to its end.
pub fn play(edit session: Session, stroke: Stroke) {
  _ = session.advance(session.landing_ms())
  if stroke != :miss { _ = session.press() }
  if stroke == :tap { session.release() }
  session.finish_beat()
}

test "a stroke isn't judged after a miss, even across a count" {
  (is_paused, is_missed) = (each(false, true), each(false, true))
  var session = at_first_beat()
  for _ in 0..(if is_paused { 3 } else { 31 }) { play(edit session, :tap) }
  play(edit session, if is_missed { :miss } else { :tap })
  if is_paused { session.break_off() }
  expect session.counts_left == 4
  for _ in 0..4 { session.finish_beat() }
  judged = session.waulking.choices.size
  play(edit session, :tap)
  expect session.waulking.choices.size == judged + (if is_missed { 0 } else { 1 })
}

test "a press isn't judged until it's let go, or has become a lean" {
  (held, outcome) = each((269, choice.Outcome.tap_on_slack), (300, choice.Outcome.lean_on_slack))
  var session = session_on([704, 696, 700, 700, 700, 700, 700, 700, 700, 700, 700, 700], 1)
  for _ in 0..4 { session.finish_beat() }
  _ = session.advance(220)
  _ = session.press()
  for ms in 0..held {
    expect session.choices().map(it => it.outcome) == if ms < 270 { [] } else { [outcome] }
    _ = session.advance(1)
  }

  session.release()
  expect session.choices() == [Choice { section: 0, outcome }]
  session.finish_beat()
  expect session.choices() == [Choice { section: 0, outcome }]
}

// Plays to the end of the song. `choose` is asked for each sung beat's stroke.
fn play_song(edit session: Session, choose: fn(Waulking) -> Stroke) {
  while not session.is_over() {
    if session.is_singing() {
      play(edit session, choose(session.waulking))
    } else {
      session.finish_beat()
    }
  }
}

test "another try begins just as the first did, apart from knowing its spread" (
  tweed: Tweed,
  seed: u32,
  delay: AllowedDelay,
) {
  var session = Session(tweed, seed)
  session.allow_for(delay)
  play_song(edit session, _ => :lean)
  lengths = session.cloth().lengths.sorted()
  expect session.last_try is none
  expect session.again() == Session { ..Session(tweed, seed), last_try: lengths[11] - lengths[0] }
}

test "the same strokes give the same bolt on every try, despite pauses and a slow device" (
  tweed: Tweed,
  seed: u32,
  strokes: List<Stroke>,
  delay: AllowedDelay,
) {
  var first = Session(tweed, seed)
  play_song(edit first, it => strokes.get(it.strokes.size) else :lean)
  var later = copy first
  for pause_every in [5, 7] {
    later = later.again()
    later.allow_for(delay)
    for beat, stroke in first.waulking.strokes {
      if beat % pause_every == 0 { later.break_off() }
      while later.counts_left > 0 { later.finish_beat() }
      play(edit later, stroke)
    }

    expect later.waulking == first.waulking
  }
}

// Searches for a way to play that leaves this spread, by leaning on slack cloth with some slips.
fn finished_with(spread: Int, start: Session) -> Session {
  var dice = random.new(1)
  for _ in 0..2000 {
    var session = copy start
    slips = dice.below(60)
    play_song(edit session, it => {
      is_slack = 12 * it.cloth.length_at(0) > it.cloth.total()
      if is_slack != (dice.below(100) < slips) { :lean } else { :tap }
    })

    if measure.spread(session.cloth()) == spread { return session }
  }

  panic("some way of playing leaves that spread")
}

test "the last try is the song just before, and not the first or the best" {
  var session = Session(:heather, 1), last_tries = List<Size?>()
  for spread in [40, 18, 60, 25] {
    finished = finished_with(spread, session)
    last_tries.push(finished.last_try)
    session = finished.again()
  }

  expect last_tries == [none, 40, 18, 60]
}
