// Why looking at a section's two neighbours, period by period, is the same as the rule.
part of tolerance

proof fn follows_the_rule(street: Street, index: Int) {
  require 0 <= index < compare(street).size

  spec sections = compare(street)
  claim is_tolerated(street, sections, index) == is_within_tolerance(street, sections[index])

  if index == 0 or index == sections.size - 1 { return }
  (before, sliver, after) = (sections[index - 1], sections[index], sections[index + 1])
  prove agrees_at(street, sliver.span.from - 1) == (before.agreement() == :same) by {
    comparison.agreement_is_true(street, before, sliver.span.from - 1)
  }

  prove agrees_at(street, sliver.span.to) == (after.agreement() == :same) by {
    comparison.agreement_is_true(street, after, sliver.span.to)
  }

  periods_show_a_shift(street, sliver, before, sliver.span.from - 1, after, sliver.span.to)
  periods_show_a_shift(street, sliver, after, sliver.span.to, before, sliver.span.from - 1)
}

proof fn periods_show_a_shift(
  street: Street,
  sliver: Section,
  in_orders: Section,
  ordered_like: Int,
  in_signs: Section,
  signed_like: Int,
) {
  require compare(street).has(sliver)
  require compare(street).has(in_orders) and in_orders.span.has(ordered_like)
  require compare(street).has(in_signs) and in_signs.span.has(signed_like)
  claim takes_after(sliver, in_orders, in_signs)
    == is_shifted(street, sliver.span, ordered_like, signed_like)

  prove describes(sliver.periods, street, sliver.span.from)
  prove describes(in_orders.periods, street, ordered_like)
  prove describes(in_signs.periods, street, signed_like)

  if takes_after(sliver, in_orders, in_signs) {
    // Each minute is in a period of each week.
    prove every minute in 0..week_minutes {
      any period in sliver.periods { period.has(minute) }
    }

    prove every minute in 0..week_minutes {
      any period in in_orders.periods { period.has(minute) }
    }

    prove every minute in 0..week_minutes {
      any period in in_signs.periods { period.has(minute) }
    }

    return
  }

  // Two periods that overlap both have the minute at which the later one starts.
  prove every a in sliver.periods {
    every b in in_orders.periods {
      if a.from < b.to and b.from < a.to {
        a.value == street.reading_at(sliver.span.from, max(a.from, b.from))
          and b.value == street.reading_at(ordered_like, max(a.from, b.from))
      }
    }
  }

  prove every a in sliver.periods {
    every b in in_signs.periods {
      if a.from < b.to and b.from < a.to {
        a.value == street.reading_at(sliver.span.from, max(a.from, b.from))
          and b.value == street.reading_at(signed_like, max(a.from, b.from))
      }
    }
  }
}
