// What the orders or the signs say along a span. A difference means the same all along its kerb,
// but may not be worded the same: there may be a bay under part of a yellow line.
import ./decisions { Decision }
import ./kerb { Span, Stretch, inside, restrictions_at }
import ./restriction { Restriction }
import ./street { Street }

pub data Term { restriction: Restriction, span: Span }

// At each place in the span, the terms give all the restrictions that are there, and no others.
pub spec fn spell_out(terms: [Term], stretches: [Stretch], span: Span) -> Bool {
  every place: Int {
    every rule: Restriction {
      give(terms, place, rule) == (span.has(place) and restrictions_at(stretches, place).has(rule))
    }
  }
}

pub spec fn give(terms: [Term], place: Int, rule: Restriction) -> Bool {
  any term in terms { term.span.has(place) and term.restriction == rule }
}

// Stretches that have the same restriction and meet are given as one term.
pub fn terms_along(stretches: [Stretch], span: Span) -> List<Term> {
  claim spell_out(result, stretches, span)

  parts = inside(stretches, span).sorted_by(part => part.span.from)
  var terms = List<Term>()
  for i, part in parts {
    invariant every place: Int {
      every rule: Restriction {
        give(terms, place, rule)
          == any seen in parts[..i] { seen.span.has(place) and seen.restriction == rule }
      }
    }

    if part.restriction is some(restriction) {
      join_in(edit terms, Term { restriction, span: part.span })
    }
  }

  terms
}

fn join_in(edit terms: List<Term>, next: Term) {
  claim every place: Int {
    every rule: Restriction {
      give(terms, place, rule)
        == ((next.span.has(place) and next.restriction == rule) or give(old terms, place, rule))
    }
  }

  met = terms.find_where(
    term => term.restriction == next.restriction
      and term.span.from <= next.span.from <= term.span.to
  )
  if met is some(index) {
    terms[index].span = Span {
      from: terms[index].span.from,
      to: max(terms[index].span.to, next.span.to),
    }
  } else {
    terms.push(next)
  }
}

// A job's "Now" and "Should be".
pub data Change { now: List<Term>, wanted: List<Term> }

pub fn change_for(street: Street, decision: Decision) -> Change {
  span = decision.difference.span
  (ordered, signed) = (terms_along(street.orders, span), terms_along(street.signs, span))
  match decision.remedy {
    :change_sign => Change { now: signed, wanted: ordered }
    :amend_order => Change { now: ordered, wanted: signed }
  }
}
