fn advances_at(times: [F64]) -> List<Size> {
  var clock = FrameClock(), advances = List<Size>()
  for time in times { advances.push(clock.move_to(time)) }
  advances
}

test "the song is timed from its first frame, and loses no fraction of a millisecond" {
  expect advances_at([5000.0, 5016.75, 5033.5, 5050.25, 5067.0]) == [0, 16, 17, 17, 17]
}

test "the song makes up one second of a stall, and doesn't race after the rest" {
  expect advances_at([0.0, 9000.0, 9016.0, 9032.0]) == [0, 1000, 17, 16]
}

test "an event that the frames have overtaken lags, and doesn't turn the clock back" {
  var clock = FrameClock()
  expect clock.lag_of(70.0) == 0
  _ = clock.move_to(100.0)
  expect clock.move_to(70.0) == 0 and clock.lag_of(70.0) == 30
  expect clock.move_to(116.0) == 16 and clock.lag_of(116.0) == 0
}
