// What the officer has decided to do about each difference, and what doing it changes.
import ./comparison { Section, compare }
import ./kerb { Span, Stretch, inside, is_covered, outside, restrictions_at }
import ./street { Source, Street }

pub table Remedy | label: Str        | changes: Source {
  change_sign    | "Change the sign" | :signs
  amend_order    | "Amend the order" | :orders
}

// A decision holds the whole difference that it was made about, so it can't be taken for a decision
// about anything else that's later found in the same place.
pub data Decision { difference: Section, remedy: Remedy }

pub spec fn are_decided_once(decisions: [Decision]) -> Bool {
  every later in 0..decisions.size {
    every earlier in 0..later { decisions[earlier].difference != decisions[later].difference }
  }
}

pub fn remedy_for(street: Street, difference: Section) -> Remedy? {
  street.decisions.first_where(decision => decision.difference == difference)?.remedy
}

// With no remedy, the difference goes back to being undecided.
pub fn decide(edit street: Street, difference: Section, remedy: Remedy?) {
  claim remedy_for(street, difference) == remedy
  claim if are_decided_once(old street.decisions) { are_decided_once(street.decisions) }

  street.decisions.retain(decision => decision.difference != difference)
  if remedy is some(chosen) {
    street.decisions.push(Decision { difference, remedy: chosen })
  }
}

// Forgets the decisions whose differences have since changed or gone, and returns how many.
pub fn drop_lapsed(edit street: Street) -> Int {
  differences = compare(street).filter(section => section.verdict() == :differs)
  count = street.decisions.size
  street.decisions.retain(decision => differences.has(decision.difference))
  count - street.decisions.size
}

// Makes the signs along a span say what the orders do, or the other way round.
pub fn carry_out(edit street: Street, span: Span, remedy: Remedy) {
  // The side that she judged to be right is left alone.
  claim if remedy is :change_sign {
    street.orders == old street.orders
  } else {
    street.signs == old street.signs
  }

  // Both sides say the same along the span, and nothing changes anywhere else.
  claim every place in span.from..span.to {
    restrictions_at(street.signs, place) == restrictions_at(street.orders, place)
  }

  claim every place in 0..street.length {
    span.has(place)
      or (restrictions_at(street.orders, place) == restrictions_at(old street.orders, place)
        and restrictions_at(street.signs, place) == restrictions_at(old street.signs, place)
        and is_covered(street.signs, place) == is_covered(old street.signs, place))
  }

  match remedy {
    :change_sign => street.signs = outside(street.signs, span) + signs_for(street.orders, span)
    :amend_order => street.orders = outside(street.orders, span) + orders_for(street.signs, span)
  }
}

// Kerb whose sign has been taken down still counts as surveyed.
fn signs_for(orders: [Stretch], span: Span) -> List<Stretch> {
  claim every place: Int {
    restrictions_at(result, place) == restrictions_at(inside(orders, span), place)
      and is_covered(result, place) == span.has(place)
  }

  signs = inside(orders, span)
  for place in span.from..span.to {
    if not is_covered(signs, place) { return signs + [Stretch { span, restriction: none }] }
  }

  signs
}

// Kerb that has no sign needs no order.
fn orders_for(signs: [Stretch], span: Span) -> List<Stretch> {
  claim every place: Int {
    restrictions_at(result, place) == restrictions_at(inside(signs, span), place)
  }

  inside(signs, span).filter(stretch => stretch.restriction is not none)
}

// The street as it will be once all the decided work is done.
pub fn after_work(street: Street) -> Street {
  var done = Street { ..street, decisions: [] }
  for decision in street.decisions {
    carry_out(edit done, decision.difference.span, decision.remedy)
  }

  done
}
