test "the cloth glides one section on, and arrives as the ring closes" {
  var now = Session(:crotal, 1)
  for _ in 0..4 { _ = now.advance(880) }
  _ = now.advance(220)
  _ = now.press()
  _ = now.advance(660)
  expect (travel(now), sway(now), lift(now), until_landing(now)) == (0.0, -1.0, 1.0, 0.25)
  _ = now.advance(110)
  expect travel(now) == 0.5 and splash(now) is none
  _ = now.advance(110)
  expect (travel(now), sway(now), lift(now), until_landing(now)) == (1.0, 0.0, 0.0, 0.0)
  expect splash(now) == 0.0
}

test "on a slow device, the cloth, the hands and the ring all arrive with the later beat" {
  var now = Session(:minch, 1)
  now.allow_for(400)
  for _ in 0..4 { _ = now.advance(850) }
  _ = now.advance(430)
  _ = now.press()
  _ = now.advance(420)
  expect (travel(now), sway(now), lift(now)) == (0.0, -1.0, 1.0)
  _ = now.advance(429)
  expect travel(now) < 1.0 and lift(now) > 0.0 and splash(now) is none
  _ = now.advance(1)
  expect (travel(now), sway(now), lift(now), until_landing(now)) == (1.0, 0.0, 0.0, 0.0)
  expect splash(now) == 0.0
}

type Step = frame | wait(u8) | press | release | break_off

test "the cloth is never seen to move backward, or to stray from its place" (
  delay: session.AllowedDelay,
  steps: List<Step>,
) {
  var now = Session(:minch, 1)
  now.allow_for(delay)
  for _ in 0..4 { _ = now.advance(now.beat_ms()) }
  for step in steps {
    before = travel(now)
    match step {
      :frame => _ = now.advance(16)
      :wait(ms) => _ = now.advance(ms)
      :press => _ = now.press()
      :release => now.release()
      :break_off => now.break_off()
    }

    passes = F64(now.cloth().passes)
    expect travel(now) >= before and passes - 1.0 <= travel(now) <= passes
    if now.elapsed >= now.landing_ms() { expect travel(now) == passes }
  }
}
