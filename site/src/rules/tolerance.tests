import ./decisions { decide }
import ./generators { WheeledStreet }
import ./helpers { elm_road, kept, no_sign, no_waiting, residents }
import ./hours { Hours }
import ./kerb { Stretch, outside }
import ./model

fn spans_with(street: Street, verdict: Verdict) -> List<(Int, Int)> {
  sections_with(findings_on(street), verdict).map(section => (section.span.from, section.span.to))
}

fn with_sign(sign: Stretch) -> Street {
  Street { ..elm_road(), signs: outside(elm_road().signs, sign.span) + [sign] }
}

test "a shifted end is within a tolerance that's at least as long" {
  expect spans_with(elm_road(), :within_tolerance) == [(100, 102), (297, 300)]
  expect spans_with(Street { ..elm_road(), tolerance: 2 }, :within_tolerance) == [(100, 102)]
  expect spans_with(Street { ..elm_road(), tolerance: 1 }, :differs) == [(100, 102), (297, 300)]
}

test "a sliver beside unsurveyed kerb or either end of the street differs" {
  unfinished = Street { ..elm_road(), signs: elm_road().signs[..2] + [no_waiting(297, 300)] }
  expect spans_with(unfinished, :differs) == [(297, 300)]
  expect spans_with(with_sign(no_sign(0, 2)), :differs) == [(0, 2)]
  expect spans_with(with_sign(no_sign(398, 400)), :differs) == [(398, 400)]
}

test "a sliver beside another differs" {
  expect spans_with(with_sign(no_sign(102, 103)), :differs) == [(100, 102), (102, 103)]
}

test "a sliver that's more than a shifted end differs, if only for a minute of the week" {
  expect spans_with(with_sign(no_sign(100, 102)), :differs) == [(100, 102)]

  last_minute = Hours { days: [:sunday], start: 1439, end: 0 }
  for order in [no_waiting(200, 202), kept(100, 102, [], hours: last_minute)] {
    street = Street { ..elm_road(), orders: elm_road().orders + [order] }
    expect spans_with(street, :differs) == [(order.span.from, order.span.to)]
  }
}

test "it's what a sliver allows that counts, and not how it's worded" {
  street = Street { ..elm_road(), signs: elm_road().signs + [residents(101, 102)] }
  expect spans_with(street, :within_tolerance) == [(100, 102), (297, 300)]
}

test "a sliver that she has decided differs" {
  var street = elm_road()
  decide(edit street, compare(street)[1], :amend_order)
  expect spans_with(street, :differs) == [(100, 102)]
}

test "kerb is within tolerance just where the model finds it so" (wheeled: WheeledStreet) {
  street = wheeled.street()
  findings = findings_on(street)
  for place in model.telling_places(street) {
    found = findings.first_where(it => it.section.span.has(place)) else panic("a gap")
    is_within = model.is_within_tolerance(street, place)
    expect (found.verdict == :within_tolerance) == is_within
    expect (found.verdict == :agrees) == (found.section.agreement() == :same)
    expect (found.verdict == :unsurveyed) == (found.section.agreement() == :unknown)
  }
}
