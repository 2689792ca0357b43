// What the officer has decided to do about each difference, and what doing it changes.
import ./comparison { Section, compare }
import ./kerb { Span, Stretch, inside, is_covered, outside, restrictions_at }
import ./street { Source, Street }

pub table Remedy | label: Str        | changes: Source {
  change_sign    | "Change the sign" | :signs
  amend_order    | "Amend the order" | :orders
}

// A decision holds the whole difference that it was made about, so it can't be taken for a decision
// about anything else that's later found in the same place.
pub data Decision { difference: Section, remedy: Remedy }

pub spec fn are_decided_once(decisions: [Decision]) -> Bool {
  every later in 0..decisions.size {
    every earlier in 0..later { decisions[earlier].difference != decisions[later].difference }
  }
}

// Each decision is about a difference that the street has now.
pub spec fn is_up_to_date(street: Street) -> Bool {
  every decision in street.decisions { is_difference(street, decision.difference) }
}

// A difference may have a card, or be within tolerance.
pub spec fn is_difference(street: Street, section: Section) -> Bool {
  compare(street).has(section) and section.agreement() == :different
}

pub spec fn remedy_at(decisions: [Decision], place: Int) -> Remedy? {
  decisions.first_where(decision => decision.difference.span.has(place))?.remedy
}

pub fn remedy_for(street: Street, difference: Section) -> Remedy? {
  street.decisions.first_where(decision => decision.difference == difference)?.remedy
}

// With no remedy, the difference goes back to being undecided.
pub fn decide(edit street: Street, difference: Section, remedy: Remedy?) {
  claim remedy_for(street, difference) == remedy
  claim if are_decided_once(old street.decisions) { are_decided_once(street.decisions) }
  claim identical(street, Street { ..old street, decisions: street.decisions })
  claim every other: Decision {
    other.difference == difference or street.decisions.has(other) == old street.decisions.has(other)
  }

  street.decisions.retain(decision => decision.difference != difference)
  if remedy is some(chosen) {
    street.decisions.push(Decision { difference, remedy: chosen })
  }
}

// Forgets the decisions whose differences have since changed or gone, and returns how many.
pub fn drop_lapsed(edit street: Street) -> Int {
  claim is_up_to_date(street)
  claim every decision: Decision {
    street.decisions.has(decision)
      == ((old street).decisions.has(decision) and is_difference(old street, decision.difference))
  }

  claim result == old street.decisions.size - street.decisions.size
  claim identical(street, Street { ..old street, decisions: street.decisions })
  claim if are_decided_once(old street.decisions) { are_decided_once(street.decisions) }

  differences = compare(street).filter(section => section.agreement() == :different)
  count = street.decisions.size
  street.decisions.retain(decision => differences.has(decision.difference))

  // Forgetting a decision changes no difference.
  proof comparison.ignores_joins(street, old street)
  count - street.decisions.size
}

// A street that an older page saved, or that was changed by hand, may have a difference that's
// decided twice, or a decision that has lapsed. The first decision about each real difference
// stands.
pub fn with_standing_decisions(street: Street) -> Street {
  claim is_up_to_date(result) and are_decided_once(result.decisions)
  claim identical(result, Street { ..street, decisions: result.decisions })
  claim every section: Section {
    if is_difference(result, section) { remedy_for(result, section) == remedy_for(street, section) }
  }

  var standing = Street { ..street, decisions: [] }
  for i, decision in street.decisions {
    invariant every section: Section {
      remedy_for(standing, section)
        == street.decisions[..i].first_where(seen => seen.difference == section)?.remedy
    }

    if remedy_for(standing, decision.difference) is none { standing.decisions.push(decision) }
  }

  spec all = standing
  _ = drop_lapsed(edit standing)
  proof comparison.ignores_joins(standing, all)
  standing
}

// Makes the signs along a span say what the orders do, or the other way round.
pub fn carry_out(edit street: Street, span: Span, remedy: Remedy) {
  // The side that she judged to be right is left alone.
  claim if remedy is :change_sign {
    street.orders == old street.orders
  } else {
    street.signs == old street.signs
  }

  // Both sides say the same along the span, and nothing changes anywhere else.
  claim every place in span.from..span.to {
    restrictions_at(street.signs, place) == restrictions_at(street.orders, place)
  }

  claim every place in 0..street.length {
    span.has(place)
      or (restrictions_at(street.orders, place) == restrictions_at(old street.orders, place)
        and restrictions_at(street.signs, place) == restrictions_at(old street.signs, place)
        and is_covered(street.signs, place) == is_covered(old street.signs, place))
  }

  // New signs count as surveyed, even if the job was to take the old ones down.
  claim if remedy is :change_sign {
    every place in span.from..span.to { is_covered(street.signs, place) }
  }

  claim identical(street, Street { ..old street, orders: street.orders, signs: street.signs })

  match remedy {
    :change_sign => street.signs = outside(street.signs, span) + signs_for(street.orders, span)
    :amend_order => street.orders = outside(street.orders, span) + orders_for(street.signs, span)
  }
}

// Kerb whose sign has been taken down still counts as surveyed.
fn signs_for(orders: [Stretch], span: Span) -> List<Stretch> {
  claim every place: Int {
    restrictions_at(result, place) == restrictions_at(inside(orders, span), place)
      and is_covered(result, place) == span.has(place)
  }

  signs = inside(orders, span)
  for place in span.from..span.to {
    if not is_covered(signs, place) { return signs + [Stretch { span, restriction: none }] }
  }

  signs
}

// Kerb that has no sign needs no order.
fn orders_for(signs: [Stretch], span: Span) -> List<Stretch> {
  claim every place: Int {
    restrictions_at(result, place) == restrictions_at(inside(signs, span), place)
  }

  inside(signs, span).filter(stretch => stretch.restriction is not none)
}

// Records that the job at a span has been done, and takes it off the list. Another tab may have
// done that already.
pub fn finish(edit street: Street, span: Span) {
  spec job = (old street).decisions.first_where(decision => decision.difference.span == span)
  claim if job is none { identical(street, old street) }
  claim if job is some(done) {
    is_carried_out(old street, [done], street)
      and is_permutation(street.decisions + [done], old street.decisions)
  }

  index = street.decisions.find_where(decision => decision.difference.span == span) else return
  decision = street.decisions.remove(index)
  carry_out(edit street, span, decision.remedy)
}

// The street as it will be once all the decided work is done.
pub fn after_work(street: Street) -> Street {
  claim is_carried_out(street, street.decisions, result) and result.decisions.is_empty()

  var done = Street { ..street, decisions: [] }
  for i, decision in street.decisions {
    invariant is_carried_out(street, street.decisions[..i], done)

    carry_out(edit done, decision.difference.span, decision.remedy)
  }

  done
}

// Where there's a decision, both sides say what the side that she judged right did. Everywhere
// else, each says what it did before.
pub spec fn is_carried_out(before: Street, decisions: [Decision], after: Street) -> Bool {
  (after.id, after.name, after.side) == (before.id, before.name, before.side)
    and (after.length, after.car_length) == (before.length, before.car_length)
    and after.tolerance == before.tolerance
    and every place in 0..before.length {
      remedy = remedy_at(decisions, place)
      ordered = restrictions_at(before.orders, place)
      signed = restrictions_at(before.signs, place)
      restrictions_at(after.orders, place)
          == (if remedy == :amend_order { signed } else { ordered })
        and restrictions_at(after.signs, place)
          == (if remedy == :change_sign { ordered } else { signed })
        and is_covered(after.signs, place)
          == (is_covered(before.signs, place) or any job in decisions {
            job.remedy == :change_sign and job.difference.span.has(place)
          })
    }
}
