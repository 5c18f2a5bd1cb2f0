fn sloping() -> Cloth {
  Cloth([700, 701, 702, 703, 704, 705, 706, 707, 708, 709, 710, 711])
}

test "a pass brings the next section to the player, and hands the last one on" {
  var cloth = sloping()
  expect (cloth.length_at(0), cloth.length_at(1), cloth.length_at(11)) == (700, 711, 701)
  cloth.pass()
  expect (cloth.length_at(0), cloth.length_at(1), cloth.length_at(11)) == (701, 700, 702)
}

test "twelve passes bring the cloth right round" {
  var cloth = sloping()
  for _ in 0..12 { cloth.pass() }
  expect cloth.section_at(0) == 0
}

test "a thump shrinks the section at its place" {
  var cloth = sloping()
  cloth.strike(2, 9)
  expect cloth.lengths[10] == 701
  expect cloth.total() == 8466 - 9
}

test "felt shrinks no further" {
  var cloth = sloping()
  cloth.strike(0, 255)
  expect cloth.length_at(0) == 540
}
