test "the cloth glides one section on, and arrives as the ring closes" {
  var now = Session(:crotal, 1)
  for _ in 0..4 { _ = now.advance(880) }
  _ = now.advance(220)
  _ = now.press()
  _ = now.advance(660)
  expect (travel(now), sway(now), lift(now), until_landing(now)) == (0.0, -1.0, 1.0, 0.25)
  _ = now.advance(110)
  expect travel(now) == 0.5 and splash(now) is none
  _ = now.advance(110)
  expect (travel(now), sway(now), lift(now), until_landing(now)) == (1.0, 0.0, 0.0, 0.0)
  expect splash(now) == 0.0
}
