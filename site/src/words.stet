// How distances, times and restrictions are written for the officer, and read from what she types.
import ./rules/bays { Supply }
import ./rules/contradictions { Clash, Contradiction }
import ./rules/effects { Effect }
import ./rules/hours { Day, Hours, clock_of, day_minutes, day_of }
import ./rules/kerb { Distance, Span, metre }
import ./rules/mismatches { Spell, times_of }
import ./rules/restriction { Access, Group, Restriction }
import ./rules/standing { Standing }
import ./rules/street { Source }
import ./rules/terms { Term }

type Metres = Decimal(1)

// Reads a distance such as "12.5" or "12.5 m".
pub fn read_distance(typed: Str) -> Distance? {
  number = typed.trim().strip_suffix("m") else typed
  Distance.of((try Metres.read(number.trim())).units)
}

pub fn in_metres(tenths: Int) -> Text {
  if tenths % metre == 0 { "{tenths / metre}" } else { "{Metres.units(tenths)}" }
}

pub fn distance(tenths: Int) -> Text { "{in_metres(tenths)} m" }

pub fn span(along: Span) -> Text { "{in_metres(along.from)}–{distance(along.to)}" }

// Each span is named once, in order along the street.
pub fn spans(all: [Span]) -> Text {
  Set.of(all).keys().sorted_by(along => (along.from, along.to)).map(span).join(", ")
}

// Says where a restriction is, unless it's along the whole of the kerb in question.
pub fn extent(part: Span, whole: Span) -> Text {
  if part == whole { "" } else { " at {span(part)}" }
}

pub fn clock(minute: Int) -> Text {
  "{(clock_of(minute) / 60).zero_pad(2)}:{(clock_of(minute) % 60).zero_pad(2)}"
}

pub fn moment(minute: Int) -> Text { "{day_of(minute).long} {clock(minute)}" }

pub fn duration(minutes: Int) -> Text {
  if minutes % 60 == 0 { return "{minutes / 60} h" }
  if minutes < 60 { "{minutes} min" } else { "{minutes / 60} h {minutes % 60} min" }
}

// Three or more days in a row are written as a range.
pub fn days(chosen: [Day]) -> Text {
  if Day.all.all(day => chosen.has(day)) { return "Every day" }

  var parts = List<Text>()
  for row in Day.all.split_where(day => not chosen.has(day)) {
    if row.size >= 3 {
      parts.push("{row[0].short}–{row[row.size - 1].short}")
    } else {
      for day in row { parts.push(day.short) }
    }
  }

  parts.join(", ")
}

pub fn times(during: Hours) -> Text {
  // Backups weren't always checked for this, so a saved street may have it.
  if during.days.is_empty() { return "Never in force" }

  if during.start == 0 and during.end == 0 {
    is_every_day = Day.all.all(day => during.days.has(day))
    return if is_every_day { "At all times" } else { "{days(during.days)} all day" }
  }

  end = if during.end == 0 { "midnight" } else { clock(during.end) }
  next_day = if during.is_overnight() { " next day" } else { "" }
  "{days(during.days)} {clock(during.start)}–{end}{next_day}"
}

pub fn spells(all: [Spell]) -> Text {
  grouped = times_of(all)
  (grouped.daily.map(times) + grouped.long.map(long_spell)).join("; ")
}

fn long_spell(spell: Spell) -> Text {
  (start, end) = (spell.start, spell.start + spell.minutes)
  "{day_of(start).short} {clock(start)} to {day_of(end).short} {clock(end)}"
}

pub fn users(groups: [Group]) -> Text {
  labels: List<Text> = Group.all.filter(group => groups.has(group)).map(group => group.label)
  match labels {
    [] => "No waiting"
    [one] => "{one} only"
    else => labels.join(" or ")
  }
}

pub fn access(allowed: Access) -> Text {
  match allowed {
    :anyone => "Anyone may park"
    :only(groups) => users(groups)
  }
}

// What the orders or the signs have along some kerb, for a job or a row within tolerance. Each
// restriction has a line.
pub fn what_is_along(all: [Term], whole: Span, source: Source) -> Text {
  if all.is_empty() { return "No {source.noun}" }
  all.map(term => users_and_times(term.restriction) + extent(term.span, whole)).join("\n")
}

fn users_and_times(restriction: Restriction) -> Text {
  "{users(restriction.users)} ({times(restriction.hours)})"
}

// An item in the form's list of what Replace would cut.
pub fn what_replace_cuts(part: Term) -> Text {
  "{users(part.restriction.users)}, {times(part.restriction.hours)}, on {span(part.span)}"
}

// Why a stretch is refused, and what she can do about it.
pub fn refusal(found: Contradiction) -> Text {
  match found {
    :signs_there(signs) =>
      "The survey has signs on {spans(signs)}. If they have gone, tick “Replace what is there”."
    :no_user_in_common(clashes) => "This clashes with {bays_and_times(clashes)}: the bays in force then would have no kind of user in common. "
      + "A shared bay is one stretch with several users. Enter it that way, or tick “Replace what is there”."
  }
}

// Gives another time only where that names another bay.
fn bays_and_times(clashes: [Clash]) -> Text {
  var named = Set<Span>(), by_minute = Map<Int, List<Span>>()
  for clash in clashes {
    if clash.bays.all(bay => named.has(bay)) { continue }
    for bay in clash.bays { named.add(bay) }
    by_minute.get_or_insert(clash.minute, []).extend(clash.bays)
  }

  by_minute.map((minute, bays) => "{spans(bays)} on {moment(minute)}").join(", and with ")
}

// The end of a street's entry in the list. Cards hide all else, and nothing else hides a gap.
pub fn how_it_stands(found: Standing) -> Text {
  spec has_slivers = found.cards == 0 and found.within_tolerance > 0
  spec has_no_difference = found.cards == 0 and found.within_tolerance == 0
  claim (result == "within tolerance") == (has_slivers and not found.has_gap)
  claim (result == "within tolerance, not fully surveyed") == (has_slivers and found.has_gap)
  claim (result == "not fully surveyed") == (has_no_difference and found.has_gap)
  claim (result == "signs agree") == (has_no_difference and not found.has_gap)

  if found.cards > 0 {
    count = found.cards.with_noun("difference", "differences")
    if found.decided == 0 { count } else { "{count}, {found.decided} decided" }
  } else if found.within_tolerance > 0 {
    if found.has_gap { "within tolerance, not fully surveyed" } else { "within tolerance" }
  } else {
    if found.has_gap { "not fully surveyed" } else { "signs agree" }
  }
}

// Space-minutes are shown as space-hours, to two decimal places if they need them.
pub fn space_hours(space_minutes: Int) -> Text {
  if space_minutes % 60 == 0 { return (space_minutes / 60).with_commas() }
  (F64(space_minutes) / 60.0).to_fixed(if space_minutes % 6 == 0 { 1 } else { 2 })
}

pub fn spaces_gained(count: Int) -> Text {
  "{sign_of(count)}{count.abs().with_noun("resident space", "resident spaces")}"
}

pub fn effect(found: Effect) -> Text {
  claim (result == "No change to resident spaces")
    == (found.gain.spaces == 0 and found.gain.space_minutes == 0 and found.shift is none)

  Supply { spaces, space_minutes } = found.gain
  if spaces != 0 { return spaces_gained(spaces) }
  if space_minutes != 0 {
    return "Same spaces, {sign_of(space_minutes)}{space_hours(space_minutes.abs())} space-hours a week"
  }

  match found.shift {
    some(:other_hours) => "Same spaces, at other hours"
    some(:shared_differently) => "Same spaces, shared differently"
    none => "No change to resident spaces"
  }
}

fn sign_of(amount: Int) -> Str {
  if amount < 0 { "−" } else { "+" }
}
