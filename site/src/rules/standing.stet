// How a street stands, in brief, for the list of streets and the notes on the work lists.
import ./comparison { Section, compare }
import ./decisions { is_difference, remedy_for, with_standing_decisions }
import ./kerb { is_covered }
import ./street { Street }
import ./tolerance { Finding, agrees_at, findings_on, is_within_tolerance, sections_with }

part proofs/standing

// Each difference counts under `cards` or `within_tolerance`, and `decided` counts some of the
// cards.
pub data Standing { cards: Size, decided: Size, within_tolerance: Size, has_gap: Bool }

pub fn Standing.undecided(self) -> Int { @cards - @decided }

pub fn standing_of(street: Street) -> Standing { standing_with(street, findings_on(street)) }

// `findings` are the street's own. Decisions are counted by their cards, so one that has lapsed or
// was saved twice adds nothing.
pub fn standing_with(street: Street, findings: [Finding]) -> Standing {
  cards = sections_with(findings, :differs)
  Standing {
    cards: cards.size,
    decided: cards.count(card => remedy_for(street, card) is not none),
    within_tolerance: findings.count(it => it.verdict == :within_tolerance),
    has_gap: findings.any(it => it.verdict == :unsurveyed),
  }
}
