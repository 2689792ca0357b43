// A slow, plain model of the brief, which paints each minute of the week and walks each step of the
// kerb. It calls none of the rules that it's compared with.
import ./kerb { Span, Stretch }
import ./restriction { Access, Group }
import ./street { Street }

// For each minute, a bit for each kind of driver who is turned away.
pub type Week = List<u8>

// Six groups, and a visitor who belongs to none.
const everyone: u8 = 0b111_1111

fn all_but(users: [Group]) -> u8 {
  var refused = everyone
  for group in users { refused &= ~(u8(1) << Int(group)) }
  refused
}

pub fn turned_away(access: Access) -> u8 {
  if access is :only(users) { all_but(users) } else { 0 }
}

pub fn is_for_residents(refused: u8) -> Bool {
  refused != 0 and (refused & all_but([:residents])) == refused
}

pub fn is_for_residents_alone(refused: u8) -> Bool { refused == all_but([:residents]) }

pub fn covering(stretches: [Stretch], place: Int) -> List<Stretch> {
  stretches.filter(stretch => stretch.span.from <= place and place < stretch.span.to)
}

pub fn week_at(stretches: [Stretch], place: Int) -> Week {
  var week = List.filled(7 * 1440, u8(0))
  for stretch in covering(stretches, place) {
    rule = stretch.restriction else continue
    refused = all_but(rule.users)
    for day in rule.hours.days {
      var minute = Int(day) * 1440 + rule.hours.start
      loop {
        week[minute] |= refused
        minute = (minute + 1) % week.size
        if minute % 1440 == rule.hours.end { break }
      }
    }
  }

  week
}

// The places on both sides of each end of a stretch, and at the ends of the street.
pub fn telling_places(street: Street) -> List<Int> {
  var places = Set.of([0, street.length - 1])
  for stretch in street.orders + street.signs {
    for end in [Int(stretch.span.from), stretch.span.to] {
      if end > 0 { places.add(end - 1) }
      if end < street.length { places.add(end) }
    }
  }

  places.keys()
}

// Walks out both ways from a place until something changes, and looks at the kerb there.
pub fn is_within_tolerance(street: Street, place: Int) -> Bool {
  here = both_weeks(street, place) else return false
  var before = place, after = place
  while after - before - 1 <= street.tolerance {
    if both_weeks(street, before) == here {
      before -= 1
    } else if both_weeks(street, after) == here {
      after += 1
    } else {
      sides = (both_weeks(street, before), both_weeks(street, after))
      (as_ordered, as_signed) = (some((here.0, here.0)), some((here.1, here.1)))
      return here.0 != here.1
        and (sides == (as_ordered, as_signed) or sides == (as_signed, as_ordered))
        and not street.decisions.any(it => it.difference.span.from <= place < it.difference.span.to)
    }
  }

  false
}

// The orders' week and the signs', on kerb that has been surveyed.
fn both_weeks(street: Street, place: Int) -> (Week, Week)? {
  if covering(street.signs, place).is_empty() { return none }
  (week_at(street.orders, place), week_at(street.signs, place))
}

// The signs that stand on a no-sign entry's kerb, where it didn't already say that there are none.
pub fn signs_denied(others: [Stretch], entry: Stretch, original: Stretch?) -> List<Span> {
  var found = Set<Span>()
  if entry.restriction is not none { return [] }
  for place in entry.span.from..entry.span.to {
    if original is some(was) and was.restriction is none and was.span.from <= place < was.span.to {
      continue
    }

    for other in others {
      if other.restriction is not none and other.span.from <= place < other.span.to {
        found.add(other.span)
      }
    }
  }

  found.keys()
}

// For the span of each bay that an entry clashes with, the minutes at which it does.
pub fn bays_clashing(others: [Stretch], entry: Stretch) -> Map<Span, List<Int>> {
  var found = Map<Span, List<Int>>()
  if not is_bay(entry) { return found }

  (bays, own) = (others.filter(is_bay), week_at([entry], entry.span.from))
  for place in entry.span.from..entry.span.to {
    if place > entry.span.from
        and bays.all(bay => bay.span.from != place and bay.span.to != place) {
      continue
    }

    together = week_at(bays + [entry], place)
    if not together.has(everyone) { continue }
    for bay in covering(bays, place) {
      for minute, refused in week_at([bay], place) {
        if refused != 0 and own[minute] != 0 and together[minute] == everyone {
          found.get_or_insert(bay.span, []).push(minute)
        }
      }
    }
  }

  found
}

fn is_bay(stretch: Stretch) -> Bool { stretch.restriction is some(rule) and rule.users.size > 0 }

// Parks cars nose to tail, starting afresh wherever the week changes, and returns each car's week.
pub fn park_cars(stretches: [Stretch], length: Int, car: Int) -> List<Week> {
  var cars = List<Week>(), week = week_at(stretches, 0), room = 0
  for place in 0..length {
    if stretches.any(stretch => stretch.span.from == place or stretch.span.to == place) {
      next = week_at(stretches, place)
      if next != week { room = 0 }
      week = next
    }

    room += 1
    if room == car {
      cars.push(week)
      room = 0
    }
  }

  cars
}
