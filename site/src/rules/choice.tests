// A cloth that averages exactly 700 mm, with this length in the player's hands.
fn holding(length: cloth.Length) -> Cloth {
  var lengths: [cloth.Length; 12] = [700; 12]
  lengths[0] = length
  lengths[6] = 1400 - length
  Cloth(lengths)
}

test "a section is slack or tight only if it's more than 3 mm from the average" {
  (length, leaned, tapped) = each(
    (704, Outcome.lean_on_slack, Outcome.tap_on_slack),
    (703, Outcome.either, Outcome.either),
    (697, Outcome.either, Outcome.either),
    (696, Outcome.lean_on_tight, Outcome.tap_on_tight),
  )
  expect choice_on(holding(length), true).outcome == leaned
  expect choice_on(holding(length), false).outcome == tapped
}

test "the average isn't rounded either way" {
  var lower = holding(703), higher = holding(696)
  lower.strike(1, 1)
  higher.strike(1, 11)
  expect choice_on(lower, true).outcome == :lean_on_slack
  expect choice_on(higher, true).outcome == :lean_on_tight
}

test "where either will do, a stroke is neither right nor a mistake" {
  expect Outcome.all.filter(it => it.is_right()) == [:lean_on_slack, :tap_on_tight]
  expect Outcome.all.filter(it => it.is_mistake()) == [:tap_on_slack, :lean_on_tight]
}

test "both kinds of mistake count against a section, and the first of those that tie is named" {
  var choices = [6, 0, 6, 3].map(section => Choice { section, outcome: :lean_on_tight })
  for _ in 0..5 { choices.push(Choice { section: 3, outcome: :lean_on_slack }) }
  expect most_misjudged(choices) == 6
  choices.push(Choice { section: 0, outcome: :tap_on_slack })
  expect most_misjudged(choices) == 0
  expect most_misjudged(choices[4..9]) is none and most_misjudged([]) is none
}
