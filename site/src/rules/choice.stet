// Whether the player chose well between a tap and a lean.
import ./cloth { Cloth, Section, section_count }

// A section that's within this much of the average is neither slack nor tight.
const tolerance = 3

pub type Outcome = lean_on_slack | tap_on_tight | tap_on_slack | lean_on_tight | either

pub fn Outcome.is_right(self) -> Bool { self is :lean_on_slack | :tap_on_tight }

pub fn Outcome.is_mistake(self) -> Bool { self is :tap_on_slack | :lean_on_tight }

// A tap or a lean that has been judged.
pub data Choice { section: Section, outcome: Outcome }

// Judges a stroke on the section that's in the player's hands.
pub fn choice_on(cloth: Cloth, is_lean: Bool) -> Choice {
  claim result.section == cloth.section_at(0)

  spec is_slack = 12 * (cloth.lengths[result.section] - 3) > cloth.lengths.sum()
  spec is_tight = 12 * (cloth.lengths[result.section] + 3) < cloth.lengths.sum()
  claim (result.outcome == :lean_on_slack) == (is_lean and is_slack)
  claim (result.outcome == :lean_on_tight) == (is_lean and is_tight)
  claim (result.outcome == :tap_on_slack) == (not is_lean and is_slack)
  claim (result.outcome == :tap_on_tight) == (not is_lean and is_tight)

  // This is in twelfths of a millimeter, so that the average is exact.
  excess = section_count * cloth.length_at(0) - cloth.total()
  outcome: Outcome = if excess.abs() <= section_count * tolerance {
    :either
  } else if excess > 0 {
    if is_lean { :lean_on_slack } else { :tap_on_slack }
  } else {
    if is_lean { :lean_on_tight } else { :tap_on_tight }
  }

  Choice { section: cloth.section_at(0), outcome }
}

pub fn count_of(choices: [Choice], outcome: Outcome) -> Int {
  choices.count(it => it.outcome == outcome)
}

pub fn choices_on(choices: [Choice], section: Section) -> List<Choice> {
  choices.filter(it => it.section == section)
}

spec fn mistakes_at(choices: [Choice], section: Int) -> Int {
  choices.count(it => it.section == section and it.outcome is :tap_on_slack | :lean_on_tight)
}

// The section with the most mistakes, or the first of those that tie.
pub fn most_misjudged(choices: [Choice]) -> Section? {
  claim (result is none) == (every section in 0..12 { mistakes_at(choices, section) == 0 })
  claim if result is some(worst) {
    every section in 0..12 {
      mistakes_at(choices, section) <= mistakes_at(choices, worst)
        and (section >= worst or mistakes_at(choices, section) < mistakes_at(choices, worst))
    }
  }

  var worst: Section? = none, most = 0
  for section in 0..section_count {
    mistakes = choices.count(it => it.section == section and it.outcome.is_mistake())
    if mistakes > most {
      worst = section
      most = mistakes
    }
  }

  worst
}
