// A stretch as it stands in its form, where it may be half filled in or wrong.
import ../rules/contradictions { Clash, clashes, contradicts, keeps_a_user, signs_on }
import ../rules/flaws { is_sound }
import ../rules/hours { Day, DayMinute, Hours }
import ../rules/kerb { Distance, Span, Stretch, is_covered, outside, restrictions_at }
import ../rules/restriction { Group, Restriction, are_the_same }
import ../rules/street { Source, Street }
import ../rules/terms { Term, give, terms_along }
import ../words
import ./mistake { Mistake, check_not_deleted }

pub table Kind | label: Str {
  bay          | "A parking bay"
  no_waiting   | "No waiting"
  no_sign      | "Surveyed, with no sign"
}

// `original` is the stretch that's being edited, if this isn't a new one.
pub data StretchDraft {
  street_id: Int,
  source: Source,
  original: Stretch? = none,
  from: Text = "",
  to: Text = "",
  kind: Kind = :bay,
  users: List<Group> = [:residents],
  days: List<Day> = [:monday, :tuesday, :wednesday, :thursday, :friday],
  is_all_day: Bool = false,
  start: DayMinute? = 8 * 60 + 30,
  end: DayMinute? = 18 * 60 + 30,
  replaces: Bool = false,
}

// A street is entered from one end to the other, so a new stretch starts where the last one ended.
pub fn StretchDraft.next(street: Street, source: Source) -> StretchDraft {
  reached = street.stretches(source).map(stretch => stretch.span.to).max() else 0
  from = if reached < street.length { words.in_metres(reached) } else { "" }
  StretchDraft { street_id: street.id, source, from }
}

pub fn StretchDraft.along(street: Street, source: Source, span: Span) -> StretchDraft {
  (from, to) = (words.in_metres(span.from), words.in_metres(span.to))
  StretchDraft { street_id: street.id, source, from, to }
}

pub fn StretchDraft.editing(street: Street, source: Source, stretch: Stretch) -> StretchDraft {
  draft = StretchDraft { ..StretchDraft.along(street, source, stretch.span), original: stretch }
  rule = stretch.restriction else return StretchDraft { ..draft, kind: :no_sign }
  StretchDraft {
    ..draft,
    kind: if rule.users.is_empty() { :no_waiting } else { :bay },
    users: rule.users,
    days: rule.hours.days,
    is_all_day: rule.hours.start == 0 and rule.hours.end == 0,
    start: rule.hours.start,
    end: rule.hours.end,
  }
}

pub fn StretchDraft.hours(self) -> Hours? {
  if @is_all_day { return Hours { days: @days, start: 0, end: 0 } }
  Hours { days: @days, start: try @start, end: try @end }
}

fn StretchDraft.span(self, street: Street) -> Span {
  hint = "a distance from 0 to {words.distance(street.length)}, to the nearest 0.1 m."
  from = words.read_distance(@from) else fail Mistake { message: "“From” needs {hint}" }
  to = words.read_distance(@to) else fail Mistake { message: "“To” needs {hint}" }
  if to <= from {
    fail Mistake { message: "The stretch has to end further along than it starts." }
  }

  if to > street.length {
    fail Mistake { message: "The street ends at {words.distance(street.length)}." }
  }

  Span { from, to }
}

fn StretchDraft.restriction(self) -> Restriction? {
  if @kind is :no_sign {
    if @source is :orders {
      fail Mistake { message: "Choose what this order puts here." }
    }

    return none
  }

  if @kind is :bay and @users.is_empty() { fail Mistake { message: "Choose who may park here." } }
  if @days.is_empty() { fail Mistake { message: "Choose at least one day." } }
  hours = @hours() else fail Mistake { message: "Enter both times, or tick “All day”." }
  Restriction { users: if @kind is :bay { @users } else { [] }, hours }
}

// An edited stretch keeps its place in the list, and a new one goes last.
fn StretchDraft.position(self, street: Street) -> Int {
  original = @original else return street.stretches(@source).size
  street.stretches(@source).find(original)
    else fail Mistake { message: "This stretch has been changed in another tab." }
}

fn StretchDraft.others(self, street: Street) -> List<Stretch> {
  claim if succeeds {
    if @original is some(original) {
      is_permutation(result + [original], street.stretches(@source))
    } else {
      result == street.stretches(@source)
    }
  }

  claim if succeeds {
    every other in result { street.stretches(@source).has(other) }
  }

  var others = copy street.stretches(@source)
  if @original is not none { others.remove(@position(street)) }
  others
}

// The other restrictions on this kerb, which Replace would cut, each with the kerb that it would
// lose. They're in order along the street.
pub fn StretchDraft.cuts(self, street: Street) -> List<Term> {
  (span, others) = (@span(street), @others(street)) catch _ { return [] }
  terms_along(others, span)
}

// What she's told of an overlap before she saves. This tries the entry, so that it can't promise
// what Save will refuse.
pub fn StretchDraft.warning(self, street: Street) -> Text? {
  if @cuts(street).is_empty() { return none }

  sharing = "This shares kerb with what is listed below."
  _ = StretchDraft { ..self, replaces: false }.enter(street) catch found {
    if @replaces or not found.is_contradiction { return sharing }
    return "This contradicts what is there, and can’t be saved unless you replace that."
  }

  "{sharing} Unless you replace what is there, that still applies, and a driver has to satisfy both."
}

// A sign may have been entered over a no-sign entry, and that mustn't stop her editing the entry.
fn StretchDraft.excused(self) -> Span? {
  if @original is some(original) and original.restriction is none { original.span } else { none }
}

// Says what the stretch contradicts, if anything, and what she can do about it.
fn StretchDraft.contradiction(self, stretch: Stretch, others: [Stretch]) -> Text? {
  claim (result is not none) == contradicts(stretch, @original, others)

  if stretch.restriction is some(rule) {
    found = clashes(others, stretch.span, rule)
    if not found.is_empty() { return bay_refusal(found, others) }
  } else {
    signs = signs_on(others, stretch.span, @excused())
    if not signs.is_empty() { return no_sign_refusal(signs) }
  }

  none
}

fn no_sign_refusal(signs: [Stretch]) -> Text {
  "The survey has signs on {words.spans(signs.map(sign => sign.span))}. If they have gone, tick “Replace what is there”."
}

// Gives another time only where that names another bay.
fn bay_refusal(found: [Clash], others: [Stretch]) -> Text {
  var named = Set<Span>(), by_minute = Map<Int, List<Span>>()
  for clash in found {
    bays = clash.bays(others)
    if bays.all(bay => named.has(bay)) { continue }
    for bay in bays { named.add(bay) }
    by_minute.get_or_insert(clash.minute, []).extend(bays)
  }

  parts = by_minute.map((minute, bays) => "{words.spans(bays)} on {words.moment(minute)}")
  "This clashes with {parts.join(", and with ")}: the bays in force then would have no kind of user in common. "
    + "A shared bay is one stretch with several users. Enter it that way, or tick “Replace what is there”."
}

// Returns the street with this stretch entered in it.
pub fn StretchDraft.enter(self, take street: Street) -> Street {
  claim if succeeds and is_sound(street) { is_sound(result) }

  // Entering an order never passes for a survey, nor a sign for an order.
  claim if succeeds {
    if @source is :orders { result.signs == street.signs } else { result.orders == street.orders }
  }

  // The stretch is entered, and no other kerb gains or loses a restriction or a survey.
  claim if succeeds and @span(street) returns span and @restriction() returns restriction {
    (before, after) = (street.stretches(@source), result.stretches(@source))
    after.has(Stretch { span, restriction }) and every place in 0..street.length {
      span.has(place)
        or (@original is some(original) and original.span.has(place))
        or (are_the_same(restrictions_at(after, place), restrictions_at(before, place))
          and is_covered(after, place) == is_covered(before, place))
    }
  }

  // A form that's properly filled in is refused just for a contradiction, and never with Replace.
  claim if street.id == @street_id
      and @span(street) returns span
      and @restriction() returns restriction
      and @others(street) returns others {
    fails == (not @replaces and contradicts(Stretch { span, restriction }, @original, others))
  }

  // Kerb that she has just entered as having no sign is left with none.
  claim if succeeds and @kind is :no_sign and @span(street) returns span {
    every place in span.from..span.to {
      restrictions_at(result.signs, place).is_empty()
        or (@original is some(original)
          and original.restriction is none
          and original.span.has(place))
    }
  }

  // Wherever and whenever the bays in force had a user in common, they still have.
  claim if succeeds {
    keeps_a_user(street.stretches(@source), result.stretches(@source))
  }

  check_not_deleted(@street_id, street)
  stretch = Stretch { span: @span(street), restriction: @restriction() }
  var stretches = @others(street)
  spec entry = stretch
  spec rest = if @replaces { outside(stretches, stretch.span) } else { stretches }
  if @replaces {
    stretches = outside(stretches, stretch.span) + [stretch]
  } else {
    if @contradiction(stretch, stretches) is some(message) {
      fail Mistake { message, is_contradiction: true }
    }

    stretches.insert(@position(street), stretch)
  }

  proof contradictions.entry_keeps_a_user(street.stretches(@source), rest, entry, stretches)
  street.with_stretches(@source, stretches)
}

// Replace takes just the restrictions and the kerb that the form named, whether or not it was
// ticked when she read them. An edited stretch's old self is neither named nor kept.
pub proof fn replace_cuts_what_is_named(
  draft: StretchDraft,
  street: Street,
  place: Distance,
  rule: Restriction,
) {
  claim if draft.cuts(street) returns named
      and draft.others(street) returns others
      and draft.span(street) returns span
      and draft.restriction() returns entered
      and StretchDraft { ..draft, replaces: true }.enter(street) returns after {
    (was_there, is_named) = (restrictions_at(others, place).has(rule), give(named, place, rule))
    is_entered = span.has(place) and entered == rule
    (was_there or not is_named)
      and restrictions_at(after.stretches(draft.source), place).has(rule)
        == (is_entered or (was_there and not is_named))
  }
}
