// What an officer can rely on, stated from her side and grouped as in README.md. Nothing here runs,
// and a proof of more than a few lines is in rules/proofs. A promise about one function alone is a
// claim on that function, and README.md lists those too.
import ./forms/overlap { cuts_by }
import ./forms/stretch_draft { StretchDraft }
import ./rules/bays { Bay, bays_of, find_bays, resident_spaces_at, resident_supply }
import ./rules/comparison { Section, agreement_of, compare, describes }
import ./rules/contradictions { share_a_user }
import ./rules/decisions {
  Decision, Remedy, after_work, are_decided_once, is_carried_out, is_difference, is_up_to_date,
  remedy_at, remedy_for, with_standing_decisions,
}
import ./rules/effects { Plan, changes, gain_if_as_ordered, is_redecided, supply_in }
import ./rules/entering { all_but }
import ./rules/hours { WeekMinute, week_minutes }
import ./rules/kerb { Distance, Span, Stretch, is_covered, restrictions_at, say_the_same }
import ./rules/mismatches { mismatches_in, report }
import ./rules/parking { tally }
import ./rules/restriction { Access, Restriction, access_at }
import ./rules/standing { standing_of }
import ./rules/street { CarLength, Source, Street, StreetLength }
import ./rules/terms { change_for, give, spell_out }
import ./rules/tolerance { Finding, agrees_at, findings_on, sections_with, verdict_at }
import ./words

// ---- Comparing signs with orders ----

// Kerb is said to agree just when it has been surveyed, and its signs match its orders all week.
pub proof fn verdicts_are_true(street: Street, finding: Finding, place: Distance) {
  require findings_on(street).has(finding) and finding.section.span.has(place)

  spec is_surveyed = any stretch in street.signs { stretch.span.from <= place < stretch.span.to }
  claim (finding.verdict == :unsurveyed) == not is_surveyed
  claim (finding.verdict == :agrees)
    == (is_surveyed and every minute in 0..week_minutes {
      street.reading_at(place, minute).signed == street.reading_at(place, minute).ordered
    })

  comparison.agreement_is_true(street, finding.section, place)
}

// A card gives a minute just when the signs differ from the orders then, and says what each allows.
pub proof fn cards_are_true(
  street: Street,
  section: Section,
  place: Distance,
  minute: WeekMinute,
  ordered: Access,
  signed: Access,
) {
  require compare(street).has(section) and section.span.has(place)

  spec reading = street.reading_at(place, minute)
  claim if mismatches_in(section) returns card {
    report(card, minute, ordered, signed)
      == (reading.ordered == ordered and reading.signed == signed and ordered != signed)
  }

  claim section.differs_at(minute)
    == (reading.signed is not none and reading.signed != reading.ordered)

  prove describes(section.periods, street, place)
  spec sides = (ordered, signed)
  if mismatches_in(section) returns card {
    prove report(card, minute, sides.0, sides.1)
      == mismatches.mismatch_at(section.periods, minute, sides.0, sides.1)
  }
}

// Two adjoining stretches with the same restriction say the same as one long stretch, wherever they
// and the others come in their lists.
pub proof fn halves_say_the_same(
  stretches: [Stretch],
  parts: [Stretch],
  whole: Stretch,
  first: Stretch,
  second: Stretch,
) {
  require first.restriction == whole.restriction and second.restriction == whole.restriction
  require first.span.to == second.span.from
  require first.span.from == whole.span.from and second.span.to == whole.span.to
  require stretches.has(whole) and parts.has(first) and parts.has(second)
  require every other in stretches { other == whole or parts.has(other) }
  require every other in parts { other == first or other == second or stretches.has(other) }
  claim say_the_same(stretches, parts)
}

// So do the same stretches in another order, or with some entered twice.
pub proof fn any_order_says_the_same(ours: [Stretch], theirs: [Stretch]) {
  require every stretch: Stretch { ours.has(stretch) == theirs.has(stretch) }
  claim say_the_same(ours, theirs)
}

// Streets that say the same have the same comparison and the same bays, and so the same counts.
pub proof fn joins_change_nothing(ours: Street, theirs: Street, source: Source) {
  require ours.length == theirs.length and ours.car_length == theirs.car_length
  require say_the_same(ours.orders, theirs.orders) and say_the_same(ours.signs, theirs.signs)
  claim compare(ours) == compare(theirs) and bays_of(ours, source) == bays_of(theirs, source)

  comparison.ignores_joins(ours, theirs)
  bays.ignores_joins(ours.stretches(source), theirs.stretches(source), ours.length, ours.car_length)
}

// ---- Tolerance, and the list of streets ----

// A tolerance hides no sign that's wrong or missing. What's signed on the kerb that it lets off is
// ordered close by, and what's ordered there is signed close by.
pub proof fn tolerance_hides_no_fault(street: Street, finding: Finding, place: Distance) {
  require findings_on(street).has(finding) and finding.verdict == :within_tolerance
  require finding.section.span.has(place)

  spec reach = street.tolerance
  claim any near in place - reach..=place + reach { is_signed_as_ordered(street, place, near) }
  claim any near in place - reach..=place + reach { is_signed_as_ordered(street, near, place) }

  (before, after) = (finding.section.span.from - 1, finding.section.span.to)
  prove is_signed_as_ordered(street, place, before) or is_signed_as_ordered(street, place, after)
  prove is_signed_as_ordered(street, before, place) or is_signed_as_ordered(street, after, place)
}

spec fn is_signed_as_ordered(street: Street, signed_at: Int, ordered_at: Int) -> Bool {
  0 <= ordered_at < street.length and every minute in 0..week_minutes {
    street.reading_at(signed_at, minute).signed == street.reading_at(ordered_at, minute).ordered
  }
}

// All that raising the tolerance can do is turn "Differs" into "Within tolerance".
pub proof fn raising_adds_no_card(low: Street, high: Street) {
  require high == Street { ..low, tolerance: high.tolerance } and low.tolerance <= high.tolerance
  claim compare(high) == compare(low)
  claim if findings_on(low) returns before and findings_on(high) returns after {
    after.size == before.size and every i in 0..before.size {
      after[i].verdict == before[i].verdict
        or (before[i].verdict == :differs and after[i].verdict == :within_tolerance)
    }
  }

  // Whichever way it's changed, no decision lapses, and the bays hold the same cars.
  claim every section: Section { is_difference(high, section) == is_difference(low, section) }
  claim every source: Source { bays_of(high, source) == bays_of(low, source) }

  comparison.ignores_joins(low, high)
}

// A complaint reads "Within tolerance" just where such kerb would otherwise read "Differs".
pub proof fn complaints_are_true(
  street: Street,
  finding: Finding,
  place: Distance,
  minute: WeekMinute,
) {
  require findings_on(street).has(finding) and finding.section.span.has(place)

  spec reading = street.reading_at(place, minute)
  claim verdict_at(findings_on(street), place, reading) == match agreement_of(reading) {
    :same => :agrees
    :different => if finding.verdict == :within_tolerance { :within_tolerance } else { :differs }
    :unknown => :unsurveyed
  }

  comparison.sections_are_apart(street)
}

// A street's entry in the list has what she finds on opening it, whatever decisions were saved.
pub proof fn entries_are_true(saved: Street, opened: Street, findings: List<Finding>) {
  require opened == with_standing_decisions(saved) and findings == findings_on(opened)

  spec cards = sections_with(findings, :differs)
  spec entry = standing_of(saved)
  claim entry.cards == cards.size
  claim entry.decided == cards.count(card => remedy_for(opened, card) is not none)
  claim entry.within_tolerance == sections_with(findings, :within_tolerance).size

  standing.opening_changes_no_card(saved, opened, findings)
}

// The list says that the signs agree just when all the kerb has been surveyed, and matches its
// orders all week.
pub proof fn agreeing_entries_are_true(street: Street) {
  spec entry = standing_of(street)
  claim (words.how_it_stands(entry) == "signs agree")
    == every place in 0..street.length { agrees_at(street, place) }

  // It has a gap just when some kerb hasn't been surveyed.
  claim entry.has_gap == any place in 0..street.length { not is_covered(street.signs, place) }

  standing.speaks_for_every_place(street)
}

// ---- Resident spaces ----

// A bay is never said to be for someone who would be turned away from any part of it.
pub proof fn bays_are_true(
  street: Street,
  source: Source,
  bay: Bay,
  place: Distance,
  minute: WeekMinute,
) {
  require bays_of(street, source).has(bay) and bay.span.has(place)
  claim every period in bay.timetable {
    if period.has(minute) {
      period.value == access_at(restrictions_at(street.stretches(source), place), minute)
    }
  }
}

// Each figure that the officer reads is what a walk along the kerb would count.
pub proof fn counts_are_true(
  stretches: [Stretch],
  length: StreetLength,
  car: CarLength,
  minute: WeekMinute,
) {
  spec found = find_bays(stretches, length, car)
  claim resident_supply(found).spaces == tally(stretches, car, length, :spaces)
  claim resident_supply(found).space_minutes == tally(stretches, car, length, :space_minutes)
  claim resident_spaces_at(found, minute) == tally(stretches, car, length, :spaces_at(minute))

  bays.totals_match_the_walk(stretches, length, car)
}

// A remedy's effect is what she'd find by counting the whole street after the work, with that
// remedy and without it.
pub proof fn effects_are_true(
  now: Street,
  span: Span,
  remedy: Remedy,
  undecided: Street,
  decided: Street,
) {
  require span.to <= now.length
  require is_redecided(now, undecided, span, none) and is_redecided(now, decided, span, remedy)

  spec source = remedy.changes
  claim if Plan(now) returns plan
      and plan.effect_of(now, span, remedy) returns effect
      and after_work(undecided) returns left
      and supply_in(left, source) returns before
      and after_work(decided) returns mended
      and supply_in(mended, source) returns after {
    effect.gain.spaces == after.spaces - before.spaces
      and effect.gain.space_minutes == after.space_minutes - before.space_minutes
  }

  // It has a shift just when that count changes at some minute, for residents or for them alone.
  claim if Plan(now) returns plan
      and plan.effect_of(now, span, remedy) returns effect
      and after_work(undecided) returns left
      and after_work(decided) returns mended {
    effect.shift
      == if any at in 0..week_minutes { changes(left, mended, source, :spaces_at(at)) } {
        some(:other_hours)
      } else if any at in 0..week_minutes { changes(left, mended, source, :unshared_at(at)) } {
        some(:shared_differently)
      } else {
        none
      }
  }

  effects.nearby_bays_are_enough(now, span, remedy, undecided, decided)
}

// The gain is what the walk would find, if the signs said what the orders do along just those
// differences.
pub proof fn gains_are_true(street: Street, differences: [Section], signs: [Stretch]) {
  require every place in 0..street.length {
    is_changed = any difference in differences { difference.span.has(place) }
    restrictions_at(signs, place)
      == if is_changed {
        restrictions_at(street.orders, place)
      } else {
        restrictions_at(street.signs, place)
      }
  }

  claim if gain_if_as_ordered(street, differences) returns gain {
    gain
      == tally(signs, street.car_length, street.length, :spaces)
        - tally(street.signs, street.car_length, street.length, :spaces)
  }

  decisions = differences.map(difference => Decision { difference, remedy: :change_sign })
  if after_work(Street { ..street, decisions }) returns mended {
    effects.count_the_same(mended, signs)
  }
}

// ---- Decisions and jobs ----

// Whether it's one job or all of them, work leaves its kerb agreeing and other kerb as it was. It
// never passes for a survey, and never loses one.
pub proof fn work_settles_its_kerb(
  before: Street,
  jobs: [Decision],
  after: Street,
  place: Distance,
  minute: WeekMinute,
) {
  require every job in jobs { is_difference(before, job.difference) }
  require is_carried_out(before, jobs, after) and place < before.length

  spec reading = after.reading_at(place, minute)
  spec has_job = any job in jobs { job.difference.span.has(place) }
  claim if has_job {
    reading.signed == reading.ordered
  } else {
    reading == before.reading_at(place, minute)
  }

  claim is_covered(after.signs, place) == is_covered(before.signs, place)

  if jobs.first_where(job => job.difference.span.has(place)) is some(job) {
    comparison.agreement_is_true(before, job.difference, place)
  }
}

// Where the bays have a user in common on both sides, they still have once work is done.
pub proof fn work_keeps_a_user(
  before: Street,
  jobs: [Decision],
  after: Street,
  place: Distance,
  minute: WeekMinute,
) {
  require is_carried_out(before, jobs, after) and place < before.length
  require share_a_user(restrictions_at(before.orders, place), minute)
  require share_a_user(restrictions_at(before.signs, place), minute)
  claim share_a_user(restrictions_at(after.orders, place), minute)
  claim share_a_user(restrictions_at(after.signs, place), minute)
}

// No decision is overruled by another.
pub proof fn each_decision_counts(street: Street, decision: Decision, place: Distance) {
  require is_up_to_date(street) and are_decided_once(street.decisions)
  require street.decisions.has(decision) and decision.difference.span.has(place)
  claim remedy_at(street.decisions, place) == decision.remedy

  comparison.sections_are_apart(street)
}

// All along a job's kerb, "Now" is what's there, and "Should be" is what marking it done records.
pub proof fn jobs_are_true(before: Street, job: Decision, after: Street) {
  require is_difference(before, job.difference) and is_carried_out(before, [job], after)

  spec change = change_for(before, job)
  claim spell_out(change.now, before.stretches(job.remedy.changes), job.difference.span)
  claim spell_out(change.wanted, after.stretches(job.remedy.changes), job.difference.span)
}

// ---- Forms ----

// Replace takes just the restrictions and the kerb that the form named, whether or not it was
// ticked when she read them. An edited stretch's old self is neither named nor kept.
pub proof fn replace_cuts_what_is_named(
  draft: StretchDraft,
  street: Street,
  place: Distance,
  rule: Restriction,
) {
  claim if cuts_by(draft, street) returns named
      and all_but(street.stretches(draft.source), draft.original) returns others
      and draft.span(street) returns span
      and draft.restriction() returns entered
      and StretchDraft { ..draft, replaces: true }.apply_to(street) returns after {
    (was_there, is_named) = (restrictions_at(others, place).has(rule), give(named, place, rule))
    is_entered = span.has(place) and entered == rule
    (was_there or not is_named)
      and restrictions_at(after.stretches(draft.source), place).has(rule)
        == (is_entered or (was_there and not is_named))
  }
}
