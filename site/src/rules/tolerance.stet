// Tells a real difference from an end that the measuring wheel has put a little out.
import ./comparison { Section, Verdict, compare, verdict_of }
import ./decisions { remedy_for }
import ./street { Reading, Street }

// A section, with its verdict once the street's tolerance is allowed.
pub data Finding { section: Section, verdict: Verdict }

pub fn findings_on(street: Street) -> List<Finding> {
  sections = compare(street)
  List.filled_by(sections.size, i => Finding {
    section: sections[i],
    verdict: if is_tolerated(street, sections, i) {
      :within_tolerance
    } else {
      sections[i].verdict()
    },
  })
}

pub fn sections_with(findings: [Finding], verdict: Verdict) -> List<Section> {
  findings.filter(finding => finding.verdict == verdict).map(finding => finding.section)
}

// At a minute when the two sides allow the same, kerb within tolerance agrees like any other.
pub fn verdict_at(findings: [Finding], place: Int, reading: Reading) -> Verdict {
  is_within = findings.any(it => it.verdict == :within_tolerance and it.section.span.has(place))
  if is_within and reading.differs() { :within_tolerance } else { verdict_of(reading) }
}

fn is_tolerated(street: Street, sections: [Section], index: Int) -> Bool {
  if index == 0 or index == sections.size - 1 { return false }

  before = sections[index - 1]
  sliver = sections[index]
  after = sections[index + 1]
  sliver.span.size() <= street.tolerance
    and sliver.verdict() == :differs
    and before.verdict() == :agrees
    and after.verdict() == :agrees
    and (takes_after(sliver, before, after) or takes_after(sliver, after, before))
    and remedy_for(street, sliver) is none
}

// All week, the sliver has the orders of one neighbour and the signs of the other.
fn takes_after(sliver: Section, in_orders: Section, in_signs: Section) -> Bool {
  all_week(sliver, in_orders, (ours, theirs) => ours.ordered == theirs.ordered)
    and all_week(sliver, in_signs, (ours, theirs) => ours.signed == theirs.signed)
}

fn all_week(ours: Section, theirs: Section, are_alike: pure fn(Reading, Reading) -> Bool) -> Bool {
  ours.periods.all(
    a => theirs.periods.all(b => a.to <= b.from or b.to <= a.from or are_alike(a.value, b.value))
  )
}
