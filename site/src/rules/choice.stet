// Whether the player chose well between a tap and a lean.
import ./cloth { Cloth, Section, section_count }

// A section that's within this much of the average is neither slack nor tight.
const tolerance = 3

pub type Outcome = lean_on_slack | tap_on_tight | tap_on_slack | lean_on_tight | either

pub fn Outcome.is_right(self) -> Bool { self is :lean_on_slack | :tap_on_tight }

pub fn Outcome.is_mistake(self) -> Bool { self is :tap_on_slack | :lean_on_tight }

// A tap or a lean that has been judged.
pub data Choice { section: Section, outcome: Outcome }

// Judges a stroke on the section that's in the player's hands.
pub fn choice_on(cloth: Cloth, is_lean: Bool) -> Choice {
  claim result.section == cloth.section_at(0)

  spec is_slack = 12 * (cloth.lengths[result.section] - 3) > cloth.lengths.sum()
  spec is_tight = 12 * (cloth.lengths[result.section] + 3) < cloth.lengths.sum()
  claim (result.outcome == :lean_on_slack) == (is_lean and is_slack)
  claim (result.outcome == :lean_on_tight) == (is_lean and is_tight)
  claim (result.outcome == :tap_on_slack) == (not is_lean and is_slack)
  claim (result.outcome == :tap_on_tight) == (not is_lean and is_tight)

  // This is in twelfths of a millimeter, so that the average is exact.
  excess = section_count * cloth.length_at(0) - cloth.total()
  outcome: Outcome = if excess.abs() <= section_count * tolerance {
    :either
  } else if excess > 0 {
    if is_lean { :lean_on_slack } else { :tap_on_slack }
  } else {
    if is_lean { :lean_on_tight } else { :tap_on_tight }
  }

  Choice { section: cloth.section_at(0), outcome }
}
