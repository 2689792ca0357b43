// What an officer can rely on, stated from her side. Nothing here runs.
import ../forms/overlap { cuts_by }
import ../forms/stretch_draft { StretchDraft }
import ./bays { Bay, bays_of }
import ./comparison { Section, agreement_of, compare, describes }
import ./contradictions { share_a_user }
import ./decisions {
  Decision, after_work, are_decided_once, is_carried_out, is_difference, is_up_to_date, remedy_at,
  remedy_for, with_standing_decisions,
}
import ./entering { all_but }
import ./hours { WeekMinute, week_minutes }
import ./kerb { Distance, Span, Stretch, is_covered, restrictions_at }
import ./mismatches { mismatches_in, minutes_differing, report }
import ./restriction { Access, Restriction, access_at }
import ./runs
import ./standing { standing_of }
import ./street { Source, Street }
import ./terms { change_for, give, spell_out }
import ./tolerance {
  Finding, agrees_at, findings_on, is_within_tolerance, sections_with, verdict_at,
}

// Kerb is said to agree just when it has been surveyed, and its signs match its orders all week.
pub proof fn verdicts_are_true(street: Street, section: Section, place: Distance) {
  require compare(street).has(section) and section.span.has(place)

  spec is_surveyed = any stretch in street.signs { stretch.span.from <= place < stretch.span.to }
  claim (section.agreement() == :unknown) == not is_surveyed
  claim (section.agreement() == :same)
    == (is_surveyed and every minute in 0..week_minutes {
      street.reading_at(place, minute).signed == street.reading_at(place, minute).ordered
    })

  prove describes(section.periods, street, place)
  prove every period in section.periods { period.value == street.reading_at(place, period.from) }
  prove every minute in 0..week_minutes {
    any period in section.periods { period.has(minute) }
  }
}

// A card gives a minute just when the signs differ from the orders then, and says what each allows.
pub proof fn cards_are_true(
  street: Street,
  section: Section,
  place: Distance,
  minute: WeekMinute,
  ordered: Access,
  signed: Access,
) {
  require compare(street).has(section) and section.span.has(place)

  spec reading = street.reading_at(place, minute)
  claim if mismatches_in(section) returns card {
    report(card, minute, ordered, signed)
      == (reading.ordered == ordered and reading.signed == signed and ordered != signed)
  }

  claim section.differs_at(minute)
    == (reading.signed is not none and reading.signed != reading.ordered)

  prove describes(section.periods, street, place)
  spec sides = (ordered, signed)
  if mismatches_in(section) returns card {
    prove report(card, minute, sides.0, sides.1)
      == mismatches.mismatch_at(section.periods, minute, sides.0, sides.1)
  }
}

// A bay is never said to be for someone who would be turned away from any part of it.
pub proof fn bays_are_true(
  street: Street,
  source: Source,
  bay: Bay,
  place: Distance,
  minute: WeekMinute,
) {
  require bays_of(street, source).has(bay) and bay.span.has(place)
  claim every period in bay.timetable {
    if period.has(minute) {
      period.value == access_at(restrictions_at(street.stretches(source), place), minute)
    }
  }
}

// Two adjoining stretches with the same restriction say the same as one long stretch, wherever they
// and the others come in their lists.
pub proof fn halves_say_the_same(
  stretches: [Stretch],
  parts: [Stretch],
  whole: Stretch,
  first: Stretch,
  second: Stretch,
) {
  require first.restriction == whole.restriction and second.restriction == whole.restriction
  require first.span.to == second.span.from
  require first.span.from == whole.span.from and second.span.to == whole.span.to
  require stretches.has(whole) and parts.has(first) and parts.has(second)
  require every other in stretches { other == whole or parts.has(other) }
  require every other in parts { other == first or other == second or stretches.has(other) }
  claim kerb.say_the_same(stretches, parts)
}

// So do the same stretches in another order, or with some entered twice.
pub proof fn any_order_says_the_same(ours: [Stretch], theirs: [Stretch]) {
  require every stretch: Stretch { ours.has(stretch) == theirs.has(stretch) }
  claim kerb.say_the_same(ours, theirs)
}

// Whether it's one job or all of them, work leaves its kerb agreeing and other kerb as it was. It
// never passes for a survey, and never loses one.
pub proof fn work_settles_its_kerb(
  before: Street,
  jobs: [Decision],
  after: Street,
  place: Distance,
  minute: WeekMinute,
) {
  require every job in jobs { is_difference(before, job.difference) }
  require is_carried_out(before, jobs, after) and place < before.length

  spec reading = after.reading_at(place, minute)
  spec has_job = any job in jobs { job.difference.span.has(place) }
  claim if has_job {
    reading.signed == reading.ordered
  } else {
    reading == before.reading_at(place, minute)
  }

  claim is_covered(after.signs, place) == is_covered(before.signs, place)

  if jobs.first_where(job => job.difference.span.has(place)) is some(job) {
    verdicts_are_true(before, job.difference, place)
  }
}

// Where the bays have a user in common on both sides, they still have once work is done.
pub proof fn work_keeps_a_user(
  before: Street,
  jobs: [Decision],
  after: Street,
  place: Distance,
  minute: WeekMinute,
) {
  require is_carried_out(before, jobs, after) and place < before.length
  require share_a_user(restrictions_at(before.orders, place), minute)
  require share_a_user(restrictions_at(before.signs, place), minute)
  claim share_a_user(restrictions_at(after.orders, place), minute)
  claim share_a_user(restrictions_at(after.signs, place), minute)
}

// No decision is overruled by another.
pub proof fn each_decision_counts(street: Street, decision: Decision, place: Distance) {
  require is_up_to_date(street) and are_decided_once(street.decisions)
  require street.decisions.has(decision) and decision.difference.span.has(place)
  claim remedy_at(street.decisions, place) == decision.remedy

  sections = compare(street)
  prove every later in 0..sections.size {
    every earlier in 0..later { sections[earlier].span.to <= sections[later].span.from }
  }
}

// All along a job's kerb, "Now" is what's there, and "Should be" is what marking it done records.
pub proof fn jobs_are_true(before: Street, job: Decision, after: Street) {
  require is_difference(before, job.difference) and is_carried_out(before, [job], after)

  spec change = change_for(before, job)
  claim spell_out(change.now, before.stretches(job.remedy.changes), job.difference.span)
  claim spell_out(change.wanted, after.stretches(job.remedy.changes), job.difference.span)
}

// A tolerance hides no sign that's wrong or missing. What's signed on the kerb that it lets off is
// ordered close by, and what's ordered there is signed close by.
pub proof fn tolerance_hides_no_fault(street: Street, finding: Finding, place: Distance) {
  require findings_on(street).has(finding) and finding.verdict == :within_tolerance
  require finding.section.span.has(place)

  spec reach = street.tolerance
  claim any near in place - reach..=place + reach { is_signed_as_ordered(street, place, near) }
  claim any near in place - reach..=place + reach { is_signed_as_ordered(street, near, place) }

  (before, after) = (finding.section.span.from - 1, finding.section.span.to)
  prove is_signed_as_ordered(street, place, before) or is_signed_as_ordered(street, place, after)
  prove is_signed_as_ordered(street, before, place) or is_signed_as_ordered(street, after, place)
}

spec fn is_signed_as_ordered(street: Street, signed_at: Int, ordered_at: Int) -> Bool {
  0 <= ordered_at < street.length and every minute in 0..week_minutes {
    street.reading_at(signed_at, minute).signed == street.reading_at(ordered_at, minute).ordered
  }
}

// All that raising the tolerance can do is turn "Differs" into "Within tolerance".
pub proof fn raising_adds_no_card(low: Street, high: Street) {
  require high == Street { ..low, tolerance: high.tolerance } and low.tolerance <= high.tolerance
  claim compare(high) == compare(low)
  claim if findings_on(low) returns before and findings_on(high) returns after {
    after.size == before.size and every i in 0..before.size {
      after[i].verdict == before[i].verdict
        or (before[i].verdict == :differs and after[i].verdict == :within_tolerance)
    }
  }

  // Whichever way it's changed, no decision lapses, and the bays hold the same cars.
  claim every section: Section { is_difference(high, section) == is_difference(low, section) }
  claim every source: Source { bays_of(high, source) == bays_of(low, source) }

  comparison.ignores_joins(low, high)
}

// A complaint reads "Within tolerance" just where such kerb would otherwise read "Differs".
pub proof fn complaints_are_true(
  street: Street,
  finding: Finding,
  place: Distance,
  minute: WeekMinute,
) {
  require findings_on(street).has(finding) and finding.section.span.has(place)

  spec reading = street.reading_at(place, minute)
  claim verdict_at(findings_on(street), place, reading) == match agreement_of(reading) {
    :same => :agrees
    :different => if finding.verdict == :within_tolerance { :within_tolerance } else { :differs }
    :unknown => :unsurveyed
  }

  sections = compare(street)
  prove every later in 0..sections.size {
    every earlier in 0..later { sections[earlier].span.to <= sections[later].span.from }
  }
}

// A street's entry in the list has what she finds on opening it, whatever decisions were saved.
pub proof fn entries_are_true(saved: Street, opened: Street, findings: List<Finding>) {
  require opened == with_standing_decisions(saved) and findings == findings_on(opened)

  spec cards = sections_with(findings, :differs)
  spec entry = standing_of(saved)
  claim entry.cards == cards.size
  claim entry.decided == cards.count(card => remedy_for(opened, card) is not none)
  claim entry.within_tolerance == sections_with(findings, :within_tolerance).size

  // The decisions that opening it drops change no finding.
  comparison.ignores_joins(saved, opened)
  prove every section in compare(saved) {
    is_within_tolerance(saved, section) == is_within_tolerance(opened, section)
  } by {
    prove if section.agreement() == :different {
      remedy_for(saved, section) == remedy_for(opened, section)
    }

    ignores_other_decisions(saved, opened, section)
  }

  prove findings_on(saved) == findings
  prove every card in cards { is_difference(opened, card) }
  prove every card in cards { remedy_for(saved, card) == remedy_for(opened, card) }
}

// Only the decision about a difference itself bears on whether it's within tolerance.
proof fn ignores_other_decisions(ours: Street, theirs: Street, section: Section) {
  require identical(theirs, Street { ..ours, decisions: theirs.decisions })
  require if section.agreement() == :different {
    remedy_for(ours, section) == remedy_for(theirs, section)
  }

  claim is_within_tolerance(ours, section) == is_within_tolerance(theirs, section)
}

// The list says that the signs agree just when all the kerb has been surveyed, and matches its
// orders all week.
pub proof fn agreeing_entries_are_true(street: Street) {
  spec entry = standing_of(street)
  spec is_all_clear = entry.cards == 0 and entry.within_tolerance == 0 and not entry.has_gap
  claim is_all_clear == every place in 0..street.length { agrees_at(street, place) }

  // It has a gap just when some kerb hasn't been surveyed.
  claim entry.has_gap == any place in 0..street.length { not is_covered(street.signs, place) }

  (sections, findings) = (compare(street), findings_on(street))
  prove is_all_clear == every finding in findings { finding.verdict == :agrees }
  prove is_all_clear == every section in sections { section.agreement() == :same }
  prove entry.has_gap == any section in sections { section.agreement() == :unknown }

  prove every place in 0..street.length {
    any section in sections { section.span.has(place) }
  }

  prove every section in sections {
    section.span.has(section.span.from) and section.span.to <= street.length
  }

  prove every section in sections {
    every place in section.span.from..section.span.to {
      agrees_at(street, place) == (section.agreement() == :same)
        and is_covered(street.signs, place) == (section.agreement() != :unknown)
    }
  } by {
    verdicts_are_true(street, section, place)
  }

  prove every section in sections {
    agrees_at(street, section.span.from) == (section.agreement() == :same)
      and is_covered(street.signs, section.span.from) == (section.agreement() != :unknown)
  } by {
    verdicts_are_true(street, section, section.span.from)
  }
}

// Replace takes just the restrictions and the kerb that the form named, whether or not it was
// ticked when she read them. An edited stretch's old self is neither named nor kept.
pub proof fn replace_cuts_what_is_named(
  draft: StretchDraft,
  street: Street,
  place: Distance,
  rule: Restriction,
) {
  claim if cuts_by(draft, street) returns named
      and all_but(street.stretches(draft.source), draft.original) returns others
      and draft.span(street) returns span
      and draft.restriction() returns entered
      and StretchDraft { ..draft, replaces: true }.apply_to(street) returns after {
    (was_there, is_named) = (restrictions_at(others, place).has(rule), give(named, place, rule))
    is_entered = span.has(place) and entered == rule
    (was_there or not is_named)
      and restrictions_at(after.stretches(draft.source), place).has(rule)
        == (is_entered or (was_there and not is_named))
  }
}
