// How a street stands, in brief, for the list of streets.
import ./decisions { remedy_for }
import ./street { Street }
import ./tolerance { findings_on, sections_with }

pub type Standing =
  | differs(cards: Int, decided: Int)
  | within_tolerance(has_gap: Bool)
  | unsurveyed
  | agrees

// This takes a street as it was saved. Decisions are counted by their cards, so one that has lapsed
// or was saved twice adds nothing.
pub fn standing_of(street: Street) -> Standing {
  findings = findings_on(street)
  cards = sections_with(findings, :differs)
  if not cards.is_empty() {
    return :differs(cards.size, cards.count(card => remedy_for(street, card) is not none))
  }

  has_gap = findings.any(finding => finding.verdict == :unsurveyed)
  has_sliver = findings.any(finding => finding.verdict == :within_tolerance)
  if has_sliver { :within_tolerance(has_gap) } else if has_gap { :unsurveyed } else { :agrees }
}
