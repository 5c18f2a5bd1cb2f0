test "a timing outlasts its own beat, but not the next, nor a beat of a count" {
  var feedback = Feedback()
  feedback.note_press(:late)
  feedback.note_press(none)
  feedback.note_end_of_beat(was_sung: true, was_kept: false)
  expect feedback.timing == :late
  feedback.note_end_of_beat(was_sung: each(true, false), was_kept: false)
  expect feedback.timing is none
}

test "a remark outlasts a beat that was kept, but not a press or any other beat" {
  var feedback = Feedback()
  feedback.note_choice(:either)
  feedback.note_end_of_beat(was_sung: true, was_kept: true)
  expect feedback.remark == :either
  if each(true, false) {
    feedback.note_press(none)
  } else {
    feedback.note_end_of_beat(was_sung: true, was_kept: false)
  }

  expect feedback.remark is none
}

test "the player has stopped after eight sung beats with no press, whatever counts lie between" {
  var feedback = Feedback()
  for _ in 0..8 {
    feedback.note_end_of_beat(was_sung: false, was_kept: false)
    expect not feedback.has_player_stopped()
    feedback.note_end_of_beat(was_sung: true, was_kept: false)
  }

  expect feedback.has_player_stopped()
  feedback.note_press(none)
  expect not feedback.has_player_stopped()
}
