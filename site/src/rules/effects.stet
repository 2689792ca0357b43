// What the officer's decisions do to resident spaces.
import ./bays {
  Bay, Supply, bays_of, differ_in, find_bays, next_turn, resident_spaces_at, resident_supply,
  total_of, unshared_spaces_at,
}
import ./comparison { Section }
import ./decisions { Decision, Remedy, after_work, is_carried_out, remedy_at }
import ./hours { week_minutes }
import ./kerb { Span, Stretch, inside, outside, restrictions_at }
import ./parking { Measure, are_alike, is_fenced, is_free_all_week, tally }
import ./street { Source, Street }

part proofs/effects

pub fn supply_in(street: Street, source: Source) -> Supply {
  claim result.spaces == tally(street.stretches(source), street.car_length, street.length, :spaces)
  claim result.space_minutes
    == tally(street.stretches(source), street.car_length, street.length, :space_minutes)

  proof bays.totals_match_the_walk(street.stretches(source), street.length, street.car_length)
  resident_supply(bays_of(street, source))
}

// The spaces that the street would gain if the signs were changed along all of these differences
// together, and no other work done.
pub fn gain_if_as_ordered(street: Street, differences: [Section]) -> Int {
  if differences.is_empty() { return 0 }

  decisions = differences.map(difference => Decision { difference, remedy: :change_sign })
  mended = after_work(Street { ..street, decisions })
  supply_in(mended, :signs).spaces - supply_in(street, :signs).spaces
}

// The street as it will be once the decided work is done, with its bays.
pub type Plan { pub readonly street: Street, ordered_bays: List<Bay>, signed_bays: List<Bay> }

pub fn Plan.new(now: Street) -> Plan {
  claim is_carried_out(now, now.decisions, result.street)
  claim every source: Source { result.bays(source) == bays_of(result.street, source) }

  street = after_work(now)
  Plan { ordered_bays: bays_of(street, :orders), signed_bays: bays_of(street, :signs), street }
}

pub fn Plan.bays(self, source: Source) -> read List<Bay> {
  match source {
    :orders => @ordered_bays
    :signs => @signed_bays
  }
}

// What the week's totals can hide. At some minute there's another number of spaces for residents,
// or failing that, for residents alone.
pub type Shift = other_hours | shared_differently

pub data Effect { gain: Supply, shift: Shift? }

// What one remedy would change, given her other decisions. Those matter, since it may take two
// remedies together to make room for one car.
pub fn Plan.effect_of(self, now: Street, span: Span, remedy: Remedy) -> Effect {
  reach = with_neighbours(span, @bays(remedy.changes))
  planned = @street.stretches(remedy.changes)
  as_ordered = bays_along(nearby(planned, reach, span, now.orders), now)
  as_signed = bays_along(nearby(planned, reach, span, now.signs), now)
  match remedy {
    :change_sign => effect_between(as_signed, as_ordered)
    :amend_order => effect_between(as_ordered, as_signed)
  }
}

fn effect_between(before: [Bay], after: [Bay]) -> Effect {
  Effect {
    gain: resident_supply(after).minus(resident_supply(before)),
    shift: shift_between(before, after),
  }
}

fn shift_between(before: [Bay], after: [Bay]) -> Shift? {
  claim (result == :other_hours)
    == any at in 0..week_minutes { differ_in(before, after, :spaces_at(at)) }
  claim result == :other_hours
    or (result == :shared_differently)
      == any at in 0..week_minutes { differ_in(before, after, :unshared_at(at)) }

  var shift: Shift? = none, minute = 0
  while minute < week_minutes {
    invariant 0 <= minute <= week_minutes and shift != :other_hours
    invariant every at in 0..minute { not differ_in(before, after, :spaces_at(at)) }
    invariant (shift is not none)
      == any at in 0..minute { differ_in(before, after, :unshared_at(at)) }

    if resident_spaces_at(before, minute) != resident_spaces_at(after, minute) {
      return :other_hours
    }

    if unshared_spaces_at(before, minute) != unshared_spaces_at(after, minute) {
      shift = :shared_differently
    }

    next = min(next_turn(before, minute), next_turn(after, minute))
    prove every at in minute..next {
      differ_in(before, after, :spaces_at(at)) == differ_in(before, after, :spaces_at(minute))
        and differ_in(before, after, :unshared_at(at))
          == differ_in(before, after, :unshared_at(minute))
    } by {
      bays.counts_hold_until_the_next_turn(before, minute, at)
      bays.counts_hold_until_the_next_turn(after, minute, at)
    }

    minute = next
  }

  shift
}

// Only the bays that touch a span can gain or lose by it, so a long street needn't all be
// recounted.
fn with_neighbours(span: Span, all: [Bay]) -> Span {
  Span {
    from: all.first_where(bay => bay.span.has(span.from - 1))?.span.from else span.from,
    to: all.first_where(bay => bay.span.has(span.to))?.span.to else span.to,
  }
}

// The stretches within reach, with `filling` in their place along the span.
fn nearby(stretches: [Stretch], reach: Span, span: Span, filling: [Stretch]) -> List<Stretch> {
  claim every place: kerb.Distance {
    restrictions_at(result, place)
      == if span.has(place) {
        restrictions_at(filling, place)
      } else if reach.has(place) {
        restrictions_at(stretches, place)
      } else {
        []
      }
  }

  outside(inside(stretches, reach), span) + inside(filling, span)
}

fn bays_along(stretches: [Stretch], street: Street) -> List<Bay> {
  claim every measure: Measure {
    total_of(result, measure) == tally(stretches, street.car_length, street.length, measure)
  }

  proof bays.totals_match_the_walk(stretches, street.length, street.car_length)
  find_bays(stretches, street.length, street.car_length)
}

// The walk finds that this figure has changed.
pub spec fn changes(before: Street, after: Street, source: Source, measure: Measure) -> Bool {
  tally(before.stretches(source), before.car_length, before.length, measure)
    != tally(after.stretches(source), after.car_length, after.length, measure)
}

// The same street and decisions, except that she has chosen `remedy` for this span.
pub spec fn is_redecided(now: Street, other: Street, span: Span, remedy: Remedy?) -> Bool {
  other == Street { ..now, decisions: other.decisions } and every place in 0..now.length {
    remedy_at(other.decisions, place)
      == if span.has(place) { remedy } else { remedy_at(now.decisions, place) }
  }
}
