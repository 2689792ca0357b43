import ./generators { FineStreet, Sketch, minute_step, place_step, sketched }
import ./helpers { kept, no_sign, residents, street_of }
import ./hours { Day, Hours }
import ./kerb { Stretch }
import ./model

fn agreements(street: Street) -> List<(Int, Int, Agreement)> {
  compare(street).map(section => (section.span.from, section.span.to, section.agreement()))
}

test "adjoining stretches compare equal to one long stretch" {
  halves: List<Stretch> = [residents(120, 300), residents(0, 120)]
  expect agreements(street_of(halves, [residents(0, 300)])) == [(0, 300, :same)]
}

test "a gap of ten centimetres is found" {
  parts: List<Stretch> = [residents(0, 120), residents(121, 300)]
  expect agreements(street_of(parts, [residents(0, 300)]))
    == [(0, 120, :same), (120, 121, :different), (121, 300, :same)]
}

test "overnight hours equal the same hours written as two days" {
  night = kept(0, 300, [], hours: Hours { days: [:sunday], start: 22 * 60, end: 120 })
  evening = kept(0, 300, [], hours: Hours { days: [:sunday], start: 22 * 60, end: 0 })
  morning = kept(0, 300, [], hours: Hours { days: [:monday], start: 0, end: 120 })
  expect agreements(street_of([night], [evening, morning])) == [(0, 300, :same)]

  missed = compare(street_of([night], [evening]))[0].periods.filter(it => it.value.differs())
  expect missed
    == [Run { from: 0, to: 120, value: Reading { ordered: :only([]), signed: :anyone } }]
}

test "kerb with no order and no sign agrees only once it has been surveyed" {
  expect agreements(street_of([], [no_sign(0, 100)])) == [(0, 100, :same), (100, 300, :unknown)]
}

// The model walks forward from each start, and notes which of three drivers is turned away.
fn turned_away(sketches: [Sketch], tenth: Int) -> Set<(Int, Text)> {
  var refusals = Set<(Int, Text)>()
  for sketch in sketches.filter(it => reaches(it, tenth)) {
    drivers: List<Text> = match sketch.kind {
      :bare => []
      :shared => ["visitor"]
      :residents => ["visitor", "payer"]
      :no_waiting => ["visitor", "payer", "resident"]
    }

    for day in sketch.days {
      var third = Int(day) * 3 + sketch.start
      loop {
        for driver in drivers { refusals.add((third % 21, driver)) }
        third += 1
        if third % 3 == sketch.end { break }
      }
    }
  }

  refusals
}

fn reaches(sketch: Sketch, tenth: Int) -> Bool {
  sketch.first <= tenth <= sketch.last or sketch.last <= tenth <= sketch.first
}

test "every place and time is judged as a plain model judges it" (
  orders: List<Sketch>,
  signs: List<Sketch>,
) {
  sections = compare(sketched(orders, signs))
  for tenth in 0..10 {
    section = sections.first_where(it => it.span.has(tenth * place_step)) else panic("a gap")
    is_surveyed = signs.any(it => reaches(it, tenth))
    (ordered, signed) = (turned_away(orders, tenth), turned_away(signs, tenth))
    expect (section.agreement() == :unknown) == not is_surveyed
    expect (section.agreement() == :same) == (is_surveyed and ordered == signed)

    for third in 0..21 {
      period = section.periods.first_where(it => it.has(third * minute_step)) else panic("a gap")
      is_misled = ["visitor", "payer", "resident"].any(
        driver => ordered.has((third, driver)) != signed.has((third, driver))
      )
      expect period.value.differs() == (is_surveyed and is_misled)
    }
  }
}

test "with any ends, times and users, every minute reads as the model paints it" (
  fine: FineStreet,
) {
  street = fine.street()
  (sections, gaps) = (compare(street), unsurveyed(street))
  for place in model.telling_places(street) {
    section = sections.first_where(it => it.span.has(place)) else panic("a gap")
    (ordered, signed) = (model.week_at(street.orders, place), model.week_at(street.signs, place))
    is_surveyed = not model.covering(street.signs, place).is_empty()
    expect gaps.any(gap => gap.has(place)) == not is_surveyed
    expect (section.agreement() == :unknown) == not is_surveyed
    expect (section.agreement() == :same) == (is_surveyed and ordered == signed)

    for period in section.periods {
      expect (period.value.signed is not none) == is_surveyed
      expect is_painted(ordered, period, period.value.ordered)
      expect is_painted(signed, period, period.value.signed else :anyone)
    }
  }
}

fn is_painted(week: [u8], period: Period, access: restriction.Access) -> Bool {
  week[period.from..period.to] == List.filled(period.size(), model.turned_away(access))
}
