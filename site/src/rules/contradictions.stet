// What a stretch would contradict, if it were entered among others.
import ./hours { WeekMinute }
import ./kerb { Span, Stretch }
import ./restriction { Group, Restriction }

// The signs on a span that's said to have none. Kerb that's within `excused` doesn't count.
pub fn signs_on(stretches: [Stretch], span: Span, excused: Span?) -> List<Stretch> {
  claim every sign: Stretch {
    result.has(sign)
      == (stretches.has(sign) and sign.restriction is not none and any place in span.from..span.to {
        sign.span.has(place) and not (excused is some(part) and part.has(place))
      })
  }

  stretches.filter(sign => sign.restriction is not none and share_kerb(sign.span, span, excused))
}

fn share_kerb(one: Span, other: Span, excused: Span?) -> Bool {
  (first, last) = (max(one.from, other.from), min(one.to, other.to) - 1)
  first <= last and not (excused is some(part) and part.has(first) and part.has(last))
}

// Some kind of user may use every bay that's in force. "No waiting" has no users, and isn't a bay.
pub spec fn share_a_user(rules: [Restriction], minute: WeekMinute) -> Bool {
  any group: Group { let_in(rules, minute, group) }
}

spec fn let_in(rules: [Restriction], minute: WeekMinute, group: Group) -> Bool {
  every rule in rules {
    rule.users.is_empty() or not rule.hours.has(minute) or rule.users.has(group)
  }
}
