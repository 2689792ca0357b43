import ../words
import ./decisions { Decision, after_work }
import ./generators { FineStreet, WheeledStreet }
import ./helpers { decided_both_ways, differences, elm_road, no_sign, street_of }
import ./model

fn ending_of(street: Street) -> Text { words.how_it_stands(standing_of(street)) }

test "cards come before slivers, and only cards before a gap in the survey" {
  for length in [400, 500] {
    street = Street { ..elm_road(), length }
    expect ending_of(Street { ..street, tolerance: 0 }) == "2 differences"
    expect ending_of(Street { ..street, tolerance: 2 }) == "1 difference"
    expect ending_of(street)
      == if length == 500 { "within tolerance, not fully surveyed" } else { "within tolerance" }
  }
}

test "a street with no differences agrees only once all of it has been surveyed" {
  expect ending_of(street_of([], [])) == "not fully surveyed"
  expect ending_of(street_of([], [no_sign(0, 150), no_sign(151, 300)])) == "not fully surveyed"
  expect ending_of(street_of([], [no_sign(0, 150), no_sign(150, 300)])) == "signs agree"
}

test "a decision that has lapsed, or was saved twice, adds nothing" {
  sliver = differences(elm_road())[0]
  street = Street { ..elm_road(), decisions: decided_both_ways(sliver) }

  expect ending_of(street) == "1 difference, 1 decided" and standing_of(street).undecided() == 0
  expect ending_of(Street { ..street, signs: street.orders }) == "signs agree"
}

// Walks the kerb. A difference starts wherever the two sides differ, and either has just changed.
fn modelled(street: Street) -> Standing {
  var cards = 0, slivers = 0, has_gap = false
  var previous: (model.Week, model.Week)? = none
  for place in model.telling_places(street).sorted() {
    if model.covering(street.signs, place).is_empty() {
      (has_gap, previous) = (true, none)
      continue
    }

    weeks = (model.week_at(street.orders, place), model.week_at(street.signs, place))
    if weeks.0 != weeks.1 and previous != weeks {
      if model.is_within_tolerance(street, place) { slivers += 1 } else { cards += 1 }
    }

    previous = weeks
  }

  Standing { cards, decided: street.decisions.size, within_tolerance: slivers, has_gap }
}

test "a street stands as the model finds it" (fine: FineStreet, wheeled: WheeledStreet) {
  for street in [fine.decided(), wheeled.street()] {
    expect standing_of(street) == modelled(street)
    expect standing_of(after_work(street)) == modelled(after_work(street))
  }
}

test "an entry with no cards says \"not fully surveyed\" just when some kerb has no survey" (
  wheeled: WheeledStreet,
) {
  street = wheeled.street()
  jobs = sections_with(findings_on(street), :differs)
    .map(difference => Decision { difference, remedy: :amend_order })
  mended = after_work(Street { ..street, decisions: jobs })
  ending = ending_of(mended)
  has_gap = model.telling_places(mended).any(it => model.covering(mended.signs, it).is_empty())
  expect ending.contains("difference") or ending.ends_with("not fully surveyed") == has_gap
}
