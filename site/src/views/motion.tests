test "the cloth glides one section on, and arrives as the ring closes" {
  var now = Session(:crotal, 1)
  for _ in 0..4 { _ = now.advance(880) }
  _ = now.advance(220)
  _ = now.press()
  _ = now.advance(660)
  expect (travel(now), sway(now), lift(now), until_landing(now)) == (0.0, -1.0, 1.0, 0.25)
  _ = now.advance(110)
  expect travel(now) == 0.5 and splash(now) is none
  _ = now.advance(110)
  expect (travel(now), sway(now), lift(now), until_landing(now)) == (1.0, 0.0, 0.0, 0.0)
  expect splash(now) == 0.0
}

type Step = frame | wait(u8) | press | release | break_off

test "the cloth is never seen to move backward, or to stray from its place" (steps: List<Step>) {
  var now = Session(:minch, 1)
  for _ in 0..4 { _ = now.advance(700) }
  for step in steps {
    before = travel(now)
    match step {
      :frame => _ = now.advance(16)
      :wait(ms) => _ = now.advance(ms)
      :press => _ = now.press()
      :release => now.release()
      :break_off => now.break_off()
    }

    passes = F64(now.cloth().passes)
    expect travel(now) >= before and passes - 1.0 <= travel(now) <= passes
    if now.elapsed >= landing_ms { expect travel(now) == passes }
  }
}
