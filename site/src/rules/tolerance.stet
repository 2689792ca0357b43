// Tells a real difference from an end that the measuring wheel has put a little out.
import ./comparison { Agreement, Section, agreement_of, compare, describes }
import ./decisions { remedy_for }
import ./hours { week_minutes }
import ./kerb { Span }
import ./street { Reading, Street }

part proofs/tolerance

// The rule, said of places and minutes.
pub spec fn is_within_tolerance(street: Street, section: Section) -> Bool {
  span = section.span
  (before, after) = (span.from - 1, span.to)
  section.agreement() == :different
    and span.to - span.from <= street.tolerance
    and agrees_at(street, before)
    and agrees_at(street, after)
    and (is_shifted(street, span, before, after) or is_shifted(street, span, after, before))
    and every decision in street.decisions { decision.difference != section }
}

pub spec fn agrees_at(street: Street, place: Int) -> Bool {
  0 <= place < street.length and every minute in 0..week_minutes {
    street.reading_at(place, minute).signed == street.reading_at(place, minute).ordered
  }
}

pub spec fn is_shifted(street: Street, span: Span, ordered_like: Int, signed_like: Int) -> Bool {
  every place in span.from..span.to {
    every minute in 0..week_minutes {
      reading = street.reading_at(place, minute)
      reading.ordered == street.reading_at(ordered_like, minute).ordered
        and reading.signed == street.reading_at(signed_like, minute).signed
    }
  }
}

// What she's shown, once the street's tolerance is allowed. A difference whose verdict is `differs`
// has a card.
pub table Verdict  | label: Str {
  agrees           | "Agrees"
  within_tolerance | "Within tolerance"
  differs          | "Differs"
  unsurveyed       | "Not surveyed"
}

table verdict_for(agreement: Agreement, is_excused: Bool) -> Verdict {
  :same      | _     => :agrees
  :different | true  => :within_tolerance
  :different | false => :differs
  :unknown   | _     => :unsurveyed
}

pub data Finding { section: Section, verdict: Verdict }

pub fn findings_on(street: Street) -> List<Finding> {
  claim result.map(finding => finding.section) == compare(street)
  claim every finding in result {
    (finding.verdict == :agrees) == (finding.section.agreement() == :same)
      and (finding.verdict == :unsurveyed) == (finding.section.agreement() == :unknown)
      and (finding.verdict == :within_tolerance) == is_within_tolerance(street, finding.section)
  }

  claim if street.tolerance == 0 {
    every finding in result { finding.verdict != :within_tolerance }
  }

  sections = compare(street)
  prove every i in 0..sections.size {
    is_tolerated(street, sections, i) == is_within_tolerance(street, sections[i])
  } by {
    follows_the_rule(street, i)
  }

  List.filled_by(sections.size, i => Finding {
    section: sections[i],
    verdict: verdict_for(sections[i].agreement(), is_tolerated(street, sections, i)),
  })
}

pub fn sections_with(findings: [Finding], verdict: Verdict) -> List<Section> {
  claim every section: Section {
    result.has(section) == findings.has(Finding { section, verdict })
  }

  findings.filter(finding => finding.verdict == verdict).map(finding => finding.section)
}

// At a minute when the two sides allow the same, kerb within tolerance agrees like any other.
pub fn verdict_at(findings: [Finding], place: Int, reading: Reading) -> Verdict {
  is_within = findings.any(it => it.verdict == :within_tolerance and it.section.span.has(place))
  verdict_for(agreement_of(reading), is_within)
}

fn is_tolerated(street: Street, sections: [Section], index: Int) -> Bool {
  if index == 0 or index == sections.size - 1 { return false }

  before = sections[index - 1]
  sliver = sections[index]
  after = sections[index + 1]
  sliver.span.size() <= street.tolerance
    and sliver.agreement() == :different
    and before.agreement() == :same
    and after.agreement() == :same
    and (takes_after(sliver, before, after) or takes_after(sliver, after, before))
    and remedy_for(street, sliver) is none
}

// All week, the sliver has the orders of one neighbour and the signs of the other.
fn takes_after(sliver: Section, in_orders: Section, in_signs: Section) -> Bool {
  all_week(sliver, in_orders, (ours, theirs) => ours.ordered == theirs.ordered)
    and all_week(sliver, in_signs, (ours, theirs) => ours.signed == theirs.signed)
}

fn all_week(ours: Section, theirs: Section, are_alike: pure fn(Reading, Reading) -> Bool) -> Bool {
  ours.periods.all(
    a => theirs.periods.all(b => a.to <= b.from or b.to <= a.from or are_alike(a.value, b.value))
  )
}
