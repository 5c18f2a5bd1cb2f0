// Crotal's first beats last 880 ms, and land after 220.
fn at_first_beat() -> Session {
  var session = Session(:crotal, 1)
  for _ in 0..4 { _ = session.advance(880) }
  session
}

fn Session.finish_beat(edit self) { _ = @advance(@beat_ms() - @elapsed) }

test "a press keeps the beat if it's within 150 ms of it" {
  (at, timing) = each(
    (69, Timing.early),
    (70, Timing.on_beat),
    (370, Timing.on_beat),
    (371, Timing.late),
    (800, Timing.early),
  )
  var session = at_first_beat()
  _ = session.advance(at)
  expect session.press() == timing
  session.finish_beat()
  expect session.cloth().passes == if timing == :on_beat { 1 } else { 0 }
}

test "a press becomes a lean after 270 ms" {
  (held, stroke) = each((0, Stroke.tap), (269, Stroke.tap), (270, Stroke.lean))
  var session = at_first_beat()
  _ = session.advance(200)
  _ = session.press()
  _ = session.advance(held)
  session.release()
  session.finish_beat()
  expect session.waulking.strokes == [stroke]
}

test "a press that's slow to arrive is timed from when it was made to when it was let go" {
  (held, stroke) = each((269, Stroke.tap), (270, Stroke.lean))
  var session = at_first_beat()
  _ = session.advance(370 + 100)
  expect session.press(lag: 100) == :on_beat
  _ = session.advance(held - 100 + 30)
  session.release(lag: 30)
  expect session.stroke() == stroke
}

test "a lean that has been shown stands, even if it turns out to have been let go sooner" {
  var session = at_first_beat()
  _ = session.advance(220)
  _ = session.press()
  _ = session.advance(270)
  session.release(lag: 100)
  expect session.stroke() == :lean
}

test "a second press in a beat changes nothing" {
  var session = at_first_beat()
  _ = session.advance(100)
  _ = session.press()
  session.release()
  expect session.press() is none
  session.finish_beat()
  expect session.waulking.strokes == [:tap]
}

test "a press that's never let go keeps only one beat" {
  var session = at_first_beat()
  _ = session.advance(220)
  _ = session.press()
  for _ in 0..2 { session.finish_beat() }
  expect session.waulking.strokes == [:lean, :miss]
}

test "nothing happens to the cloth during a count" {
  var session = Session(:crotal, 1)
  _ = session.advance(220)
  expect session.press() is none
  for _ in 0..4 { session.finish_beat() }
  expect session.is_singing() and session.cloth() == session.woven
}

test "each verse is counted in" {
  var session = at_first_beat()
  for _ in 0..31 { session.finish_beat() }
  expect session.is_singing()
  session.finish_beat()
  expect session.counts_left == 4
}

test "breaking off before a beat lands doesn't lose it" {
  var session = at_first_beat()
  _ = session.advance(219)
  session.break_off()
  expect session.waulking.strokes.is_empty() and session.counts_left == 4
}

type Step = wait(u8) | stall | press(u8) | release(u8) | break_off

test "the cloth that's shown never grows or jumps, whatever the player does" (steps: List<Step>) {
  var session = at_first_beat()
  for step in steps {
    before = session.cloth()
    match step {
      :wait(ms) => _ = session.advance(ms)
      :stall => _ = session.advance(5000)
      :press(lag) => _ = session.press(lag: lag)
      :release(lag) => session.release(lag: lag)
      :break_off => session.break_off()
    }

    after = session.cloth()
    expect 0 <= after.passes - before.passes <= 1
    for section, length in after.lengths { expect length <= before.lengths[section] }
  }
}
