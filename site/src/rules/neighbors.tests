fn forces_in_two_lines(neighbor: Neighbor) -> List<Force> {
  List.filled_by(8, beat => neighbor.force(Verse { lines: 2, beat }, 5, 0))
}

test "three of the neighbors go by the beat" {
  expect forces_in_two_lines(:peigi) == [1, 1, 3, 1, 1, 3, 1, 1]
  expect forces_in_two_lines(:morag) == [3, 1, 1, 1, 3, 1, 1, 1]
  expect forces_in_two_lines(:seonag) == [3, 3, 3, 1, 1, 1, 1, 1]
}

test "Kirsty works both sides of the seam" {
  forces = List.filled_by(12, section => Neighbor.kirsty.force(Verse { lines: 2 }, section, 0))
  expect forces == [3, 1, 1, 1, 1, 1, 1, 1, 1, 1, 1, 3]
}

test "Effie sleeps through about half the beats, and wallops about one in eight" {
  forces = List.filled_by(800, luck => Neighbor.effie.force(Verse { lines: 2 }, 5, luck))
  expect 350 < forces.count(force => force == 0) < 450
  expect 70 < forces.count(force => force == 6) < 130
}
