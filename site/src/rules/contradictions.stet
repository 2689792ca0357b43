// What a stretch would contradict, if it were entered among others.
import ./hours { WeekMinute, week_minutes }
import ./kerb { Distance, Span, Stretch, next_end, restrictions_at }
import ./restriction { Group, Restriction, next_change }

// Some kind of user may use every bay that's in force. "No waiting" has no users, and isn't a bay.
pub spec fn share_a_user(rules: [Restriction], minute: WeekMinute) -> Bool {
  any group: Group { let_in(rules, minute, group) }
}

spec fn let_in(rules: [Restriction], minute: WeekMinute, group: Group) -> Bool {
  every rule in rules {
    rule.users.is_empty() or not rule.hours.has(minute) or rule.users.has(group)
  }
}

// This is a bay that's in force, and each of its users is turned away by some other bay.
spec fn shuts_out(bay: Restriction, rules: [Restriction], minute: WeekMinute) -> Bool {
  bay.users.size > 0
    and bay.hours.has(minute)
    and every group in bay.users { not let_in(rules, minute, group) }
}

// The two kinds of contradiction. `original` is what the entry was before, if it's being edited.
pub spec fn contradicts(entry: Stretch, original: Stretch?, others: [Stretch]) -> Bool {
  if entry.restriction is some(rule) {
    any place in entry.span.from..entry.span.to {
      any minute in 0..week_minutes { shuts_out(rule, restrictions_at(others, place), minute) }
    }
  } else {
    any sign in others {
      sign.restriction is not none and any place in entry.span.from..entry.span.to {
        sign.span.has(place)
          and not (original is some(was) and was.restriction is none and was.span.has(place))
      }
    }
  }
}

pub type Contradiction = signs_there(List<Span>) | no_user_in_common(List<Clash>)

pub fn contradiction_in(entry: Stretch, original: Stretch?, others: [Stretch]) -> Contradiction? {
  claim (result is not none) == contradicts(entry, original, others)

  if entry.restriction is some(rule) {
    found = clashes(others, entry.span, rule)
    if not found.is_empty() { return :no_user_in_common(found) }
  } else {
    signs = signs_on(others, entry.span, excused_by(original))
    if not signs.is_empty() { return :signs_there(signs.map(sign => sign.span)) }
  }

  none
}

// A sign may have been entered over a no-sign entry, and that mustn't stop her editing the entry.
fn excused_by(original: Stretch?) -> Span? {
  if original is some(was) and was.restriction is none { was.span } else { none }
}

// The signs on a span that's said to have none. Kerb that's within `excused` doesn't count.
fn signs_on(stretches: [Stretch], span: Span, excused: Span?) -> List<Stretch> {
  claim every sign: Stretch {
    result.has(sign)
      == (stretches.has(sign) and sign.restriction is not none and any place in span.from..span.to {
        sign.span.has(place) and not (excused is some(part) and part.has(place))
      })
  }

  stretches.filter(sign => sign.restriction is not none and share_kerb(sign.span, span, excused))
}

fn share_kerb(one: Span, other: Span, excused: Span?) -> Bool {
  (first, last) = (max(one.from, other.from), min(one.to, other.to) - 1)
  first <= last and not (excused is some(part) and part.has(first) and part.has(last))
}

// A place and minute at which the bays in force would have no kind of user in common. `bays` are
// the spans of those that were there already.
pub data Clash { place: Int, minute: WeekMinute, bays: List<Span> }

// Where and when a bay would clash with the others. A clash stands for those that follow it,
// until a stretch or its hours begin or end.
fn clashes(others: [Stretch], span: Span, bay: Restriction) -> List<Clash> {
  claim every found in result {
    span.has(found.place) and shuts_out(bay, restrictions_at(others, found.place), found.minute)
  }

  claim result.is_empty() == every place in span.from..span.to {
    every minute in 0..week_minutes { not shuts_out(bay, restrictions_at(others, place), minute) }
  }

  var all = List<Clash>(), place: Int = span.from
  while place < span.to {
    minutes = minutes_shut(bay, restrictions_at(others, place))
    all.append(minutes.map(minute => Clash { place, minute, bays: bays_at(others, place, minute) }))
    place = next_end(others, place, span.to)
  }

  all
}

fn minutes_shut(bay: Restriction, rules: [Restriction]) -> List<WeekMinute> {
  claim every minute in result { shuts_out(bay, rules, minute) }
  claim result.is_empty() == every minute in 0..week_minutes { not shuts_out(bay, rules, minute) }

  var minutes = List<WeekMinute>(), minute = 0
  while minute < week_minutes {
    is_open = bay.users.any(
      group => rules.all(rule => not is_bay_at(rule, minute) or rule.users.has(group))
    )
    if is_bay_at(bay, minute) and not is_open { minutes.push(minute) }
    minute = min(next_change(rules, minute), bay.hours.next_edge(minute))
  }

  minutes
}

fn is_bay_at(rule: Restriction, minute: WeekMinute) -> Bool {
  not rule.users.is_empty() and rule.hours.has(minute)
}

fn bays_at(stretches: [Stretch], place: Int, minute: WeekMinute) -> List<Span> {
  stretches
    .filter(it => it.span.has(place) and it.restriction is some(rule) and is_bay_at(rule, minute))
    .map(it => it.span)
}

// Wherever and whenever the bays in force had a user in common, they still have.
pub spec fn keeps_a_user(before: [Stretch], after: [Stretch]) -> Bool {
  every place: Distance {
    every minute: WeekMinute {
      if share_a_user(restrictions_at(before, place), minute) {
        share_a_user(restrictions_at(after, place), minute)
      }
    }
  }
}

// That's so if only the `rest` of the stretches are kept, and joined by one that clashes with none.
pub proof fn entry_keeps_a_user(
  before: [Stretch],
  rest: [Stretch],
  entry: Stretch,
  after: [Stretch],
) {
  require every place: Distance {
    every rule in restrictions_at(rest, place) { restrictions_at(before, place).has(rule) }
  }

  require every stretch in after { stretch == entry or rest.has(stretch) }
  require entry.restriction is none or not contradicts(entry, none, rest)
  claim keeps_a_user(before, after)
}
