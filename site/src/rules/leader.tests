test "a verse has a line for every 15 cm that's still needed, from two lines to eight" {
  expect lines_for(51) == 2
  expect lines_for(300) == 2
  expect lines_for(301) == 3
  expect lines_for(1050) == 7
  expect lines_for(1920) == 8
}

test "there's no verse for a cloth that's within 5 cm, or already too short" {
  expect next_verse(Cloth([605; 12])) == Verse { lines: 2 }
  expect next_verse(Cloth([604; 12])) is none
  expect next_verse(Cloth([540; 12])) is none
}
