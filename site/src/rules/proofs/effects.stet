// Why recounting only the bays beside a span is enough.
part of effects

proof fn neighbours_are_fenced(street: Street, source: Source, span: Span) {
  require span.to <= street.length
  claim is_fenced(
    street.stretches(source),
    street.length,
    span,
    with_neighbours(span, bays_of(street, source)),
  )

  bays.bays_end_at_breaks(street.stretches(source), street.length, street.car_length)
}

// `changed` is `planned`, with `filling` along the span. Its figures are those of the bays nearby,
// plus an amount that doesn't depend on the filling.
proof fn recounts_nearby(
  planned: Street,
  changed: Street,
  source: Source,
  span: Span,
  filling: [Stretch],
) {
  require span.to <= planned.length
  require every place in 0..planned.length {
    restrictions_at(changed.stretches(source), place)
      == if span.has(place) {
        restrictions_at(filling, place)
      } else {
        restrictions_at(planned.stretches(source), place)
      }
  }

  spec base = planned.stretches(source)
  spec whole = changed.stretches(source)
  spec car = planned.car_length
  spec length = planned.length
  spec reach = with_neighbours(span, bays_of(planned, source))
  spec local = nearby(base, reach, span, filling)
  claim every measure: Measure {
    tally(whole, car, length, measure)
      == tally(base, car, reach.from, measure)
        + tally(local, car, length, measure)
        + tally(base, car, length, measure)
        - tally(base, car, reach.to, measure)
  } by {
    parking.a_change_stays_within_reach(base, whole, local, car, length, span, reach, measure)
  }

  neighbours_are_fenced(planned, source, span)
  prove every place in 0..length { span.has(place) or are_alike(whole, place, base, place) } by {
    if not span.has(place) { parking.same_restrictions_are_alike(whole, base, place) }
  }

  // The short list has all that's within reach, and nothing beyond it.
  prove every place in 0..length {
    if reach.has(place) {
      are_alike(whole, place, local, place)
    } else {
      is_free_all_week(local, place)
    }
  } by {
    if reach.has(place) {
      // Within reach, the local kerb has the same restrictions as the whole.
      parking.same_restrictions_are_alike(whole, local, place)
    } else {
      parking.bare_kerb_is_free(local, place)
    }
  }
}

// Each figure changes on the whole street by as much as it does in the bays nearby.
pub proof fn nearby_bays_are_enough(
  now: Street,
  span: Span,
  remedy: Remedy,
  undecided: Street,
  decided: Street,
) {
  require span.to <= now.length
  require is_redecided(now, undecided, span, none) and is_redecided(now, decided, span, remedy)

  spec source = remedy.changes
  spec right = if remedy is :change_sign { Source.orders } else { Source.signs }
  claim if Plan(now) returns plan
      and after_work(undecided) returns left
      and after_work(decided) returns mended {
    (planned, reach) = (plan.street.stretches(source), with_neighbours(span, plan.bays(source)))
    before = bays_along(nearby(planned, reach, span, now.stretches(source)), now)
    after = bays_along(nearby(planned, reach, span, now.stretches(right)), now)
    (every measure: Measure {
      tally(mended.stretches(source), now.car_length, now.length, measure)
          - tally(left.stretches(source), now.car_length, now.length, measure)
        == total_of(after, measure) - total_of(before, measure)
    })
      and (every measure: Measure {
        changes(left, mended, source, measure) == differ_in(before, after, measure)
      })
      and if plan.effect_of(now, span, remedy) returns effect {
        effect.shift == shift_between(before, after)
      }
  }

  if Plan(now) returns plan
      and after_work(undecided) returns left
      and after_work(decided) returns mended {
    recounts_nearby(plan.street, left, source, span, now.stretches(source))
    recounts_nearby(plan.street, mended, source, span, now.stretches(right))
  }
}

pub proof fn count_the_same(street: Street, signs: [Stretch]) {
  require every place in 0..street.length {
    restrictions_at(signs, place) == restrictions_at(street.signs, place)
  }

  spec car = street.car_length
  claim tally(signs, car, street.length, :spaces)
    == tally(street.signs, car, street.length, :spaces)

  prove every place in 0..street.length { are_alike(signs, place, street.signs, place) } by {
    parking.same_restrictions_are_alike(signs, street.signs, place)
  }

  parking.alike_kerb_adds_the_same(signs, street.signs, car, 0, street.length, :spaces)
}
