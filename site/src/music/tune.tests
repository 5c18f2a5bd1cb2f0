fn lines_of(lines: leader.Lines) -> List<Line> {
  List.filled_by(lines, line => line_of(Verse { lines, beat: line * 4 }))
}

test "every line fills four beats, and has a note on each of them" {
  for line in calls + [refrain, last_refrain] {
    expect line.notes.sum(note => note.ticks) == 16
    expect line.notes.count(note => note.start % 4 == 0) == 4
  }
}

test "a verse of any length opens with the leader, and ends with everyone on the keynote" {
  lines = lines_of(each(2..9))
  last = lines[lines.size - 1]
  expect not lines[0].is_refrain
  expect last.is_refrain and last.notes.last()?.step == 0
}

test "the leader and the others take turns" {
  expect lines_of(4) == [calls[0], refrain, calls[1], last_refrain]
  expect lines_of(5) == [calls[0], calls[1], refrain, calls[2], last_refrain]
}

test "the scale goes on above and below its five notes" {
  expect [-1, 0, 1, 5, 6].map(step => pitch_of(step, :crotal)) == [60, 62, 65, 74, 77]
}

test "each tweed has a mode of its own, and all have the D that a finished section sounds" {
  scales = Tweed.all.map(tweed => List.filled_by(5, step => pitch_of(step, tweed)))
  expect Set.of(scales).size == 3
  expect scales.all(scale => scale.has(62) and scale == scale.sorted())
}
