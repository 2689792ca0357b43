import ./generators { FineStreet, Sketch, sketched }
import ./helpers { differences, kept, no_sign, residents, street_of }

fn short_bay() -> Street {
  street_of([residents(0, 200)], [residents(0, 150), no_sign(150, 250)])
}

test "amending the order cuts it back to what's signed" {
  var street = short_bay()
  decide(edit street, differences(street)[0], :amend_order)
  expect after_work(street).orders == [residents(0, 150)]
}

test "a sign that has no order is taken down, and its kerb stays surveyed" {
  var street = street_of([], [kept(50, 100, [:disabled])])
  decide(edit street, differences(street)[0], :change_sign)
  expect after_work(street).signs == [no_sign(50, 100)]
}

test "a decision outlasts an edit elsewhere, and lapses when its difference changes" {
  var street = short_bay()
  decide(edit street, differences(street)[0], :change_sign)
  street.orders.push(kept(250, 300, []))
  expect drop_lapsed(edit street) == 0
  street.signs.push(kept(150, 200, [:loading]))
  expect drop_lapsed(edit street) == 1
  expect street.decisions.is_empty()
}

test "the work settles just the decided differences, and surveys nothing" (
  orders: List<Sketch>,
  signs: List<Sketch>,
  choices: [Remedy?; 10],
) {
  var street = sketched(orders, signs)
  for i, difference in differences(street) { decide(edit street, difference, choices[i]) }
  expect_work_to_settle(street)
}

test "the work settles just the decided differences, with any ends, times and users" (
  fine: FineStreet,
) {
  expect_work_to_settle(fine.decided())
}

fn expect_work_to_settle(street: Street) {
  done = after_work(street)
  expect differences(done) == differences(street).filter(it => remedy_for(street, it) is none)
  for place in 0..street.length {
    expect is_covered(done.signs, place) == is_covered(street.signs, place)
  }
}

test "jobs that are marked done one by one withdraw no other, and end as previewed" (
  fine: FineStreet,
) {
  planned = fine.decided()
  var street = copy planned
  for decision in reverse planned.decisions {
    finish(edit street, decision.difference.span)
    expect drop_lapsed(edit street) == 0
  }

  expect street.decisions.is_empty() and compare(street) == compare(after_work(planned))
}
