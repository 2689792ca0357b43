// A stretch as it stands in its form, where it may be half filled in or wrong.
import ../rules/contradictions { Contradiction }
import ../rules/entering { Entry, OriginalIsGone, enter }
import ../rules/flaws { is_sound }
import ../rules/hours { Day, DayMinute, Hours }
import ../rules/kerb { Span, Stretch }
import ../rules/restriction { Group, Restriction }
import ../rules/street { Source, Street }
import ../words
import ./mistake { Mistake, check_not_deleted }

pub table Kind | label: Str {
  bay          | "A parking bay"
  no_waiting   | "No waiting"
  no_sign      | "Surveyed, with no sign"
}

// `original` is the stretch that's being edited, if this isn't a new one.
pub data StretchDraft {
  street_id: Int,
  source: Source,
  original: Stretch? = none,
  from: Text = "",
  to: Text = "",
  kind: Kind = :bay,
  users: List<Group> = [:residents],
  days: List<Day> = [:monday, :tuesday, :wednesday, :thursday, :friday],
  is_all_day: Bool = false,
  start: DayMinute? = 8 * 60 + 30,
  end: DayMinute? = 18 * 60 + 30,
  replaces: Bool = false,
}

// A street is entered from one end to the other, so a new stretch starts where the last one ended.
pub fn StretchDraft.next(street: Street, source: Source) -> StretchDraft {
  reached = street.stretches(source).map(stretch => stretch.span.to).max() else 0
  from = if reached < street.length { words.in_metres(reached) } else { "" }
  StretchDraft { street_id: street.id, source, from }
}

pub fn StretchDraft.along(street: Street, source: Source, span: Span) -> StretchDraft {
  (from, to) = (words.in_metres(span.from), words.in_metres(span.to))
  StretchDraft { street_id: street.id, source, from, to }
}

pub fn StretchDraft.editing(street: Street, source: Source, stretch: Stretch) -> StretchDraft {
  draft = StretchDraft { ..StretchDraft.along(street, source, stretch.span), original: stretch }
  rule = stretch.restriction else return StretchDraft { ..draft, kind: :no_sign }
  StretchDraft {
    ..draft,
    kind: if rule.users.is_empty() { :no_waiting } else { :bay },
    users: rule.users,
    days: rule.hours.days,
    is_all_day: rule.hours.start == 0 and rule.hours.end == 0,
    start: rule.hours.start,
    end: rule.hours.end,
  }
}

pub fn StretchDraft.hours(self) -> Hours? {
  if @is_all_day { return Hours { days: @days, start: 0, end: 0 } }
  Hours { days: @days, start: try @start, end: try @end }
}

pub fn StretchDraft.span(self, street: Street) -> Span {
  hint = "a distance from 0 to {words.distance(street.length)}, to the nearest 0.1 m."
  from = words.read_distance(@from) else fail Mistake { message: "“From” needs {hint}" }
  to = words.read_distance(@to) else fail Mistake { message: "“To” needs {hint}" }
  if to <= from {
    fail Mistake { message: "The stretch has to end further along than it starts." }
  }

  if to > street.length {
    fail Mistake { message: "The street ends at {words.distance(street.length)}." }
  }

  Span { from, to }
}

pub fn StretchDraft.restriction(self) -> Restriction? {
  if @kind is :no_sign {
    if @source is :orders {
      fail Mistake { message: "Choose what this order puts here." }
    }

    return none
  }

  if @kind is :bay and @users.is_empty() { fail Mistake { message: "Choose who may park here." } }
  if @days.is_empty() { fail Mistake { message: "Choose at least one day." } }
  hours = @hours() else fail Mistake { message: "Enter both times, or tick “All day”." }
  Restriction { users: if @kind is :bay { @users } else { [] }, hours }
}

pub fn StretchDraft.entry(self, street: Street) -> Entry {
  claim if succeeds and @kind is :no_sign {
    result.source is :signs and result.stretch.restriction is none
  }

  check_not_deleted(@street_id, street)
  stretch = Stretch { span: @span(street), restriction: @restriction() }
  Entry { source: @source, stretch, original: @original, replaces: @replaces }
}

// Returns the street with this stretch entered in it.
pub fn StretchDraft.apply_to(self, take street: Street) -> Street {
  claim if succeeds and is_sound(street) { is_sound(result) }

  // A form that's properly filled in does just what `enter` does, so all of its claims apply.
  claim if street.id == @street_id
      and @span(street) returns span
      and @restriction() returns restriction {
    stretch = Stretch { span, restriction }
    typed = Entry { source: @source, stretch, original: @original, replaces: @replaces }
    if enter(street, typed) returns entered { succeeds and result == entered } else { fails }
  } else {
    fails
  }

  entry = @entry(street)
  enter(street, entry) catch refusal {
    fail Mistake {
      message: match refusal {
        Contradiction(found) => words.refusal(found)
        OriginalIsGone(_) => "This stretch has been changed in another tab."
      },
    }
  }
}
