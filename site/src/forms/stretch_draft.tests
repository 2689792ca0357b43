import ../example { example_street }
import ../rules/bays { bays_of }
import ../rules/comparison { compare }
import ../rules/decisions { drop_lapsed }
import ../rules/generators { FineStreet, Sketch }
import ../rules/helpers as streets { residents, street_of }
import ../rules/model
import ./helpers { drafts_for, refusal_of }
import ./overlap { cuts_by }

// The street with the stretch in it, contradiction or not. The form has to give just that street,
// or else refuse it where the model does.
fn entered_anyway(draft: StretchDraft, street: Street) -> Street {
  entry = Stretch { span: draft.span(street), restriction: draft.restriction() }
  var stretches = copy street.stretches(draft.source)
  index = stretches.find_where(stretch => stretch == draft.original) else stretches.size
  if draft.original is not none { stretches.remove(index) }
  signs = model.signs_denied(stretches, entry, draft.original)
  bays = model.bays_clashing(stretches, entry)

  stretches.insert(index, entry)
  entered = street.with_stretches(draft.source, stretches)
  if not signs.is_empty() {
    expect refusal_of(draft, street).contains("signs on {words.spans(signs)}.")
  } else if not bays.is_empty() {
    expect_names(refusal_of(draft, street), bays)
  } else {
    expect draft.apply_to(street) == entered
  }

  entered
}

// The refusal names all of these bays and no others, each with a time at which it does clash.
fn expect_names(refusal: Str, bays: Map<Span, List<Int>>) {
  var named = Set<Span>()
  clashes = refusal.cut_text(": ").0.replace("This clashes with ", "")
  for clash in clashes.split_text(", and with ") {
    (spans, moment) = clash.cut_text(" on ")
    for span in spans.split_text(", ") {
      bay = bays.keys().first_where(it => words.span(it) == span) else panic("{span} doesn't clash")
      expect bays[bay].any(minute => words.moment(minute) == moment)
      named.add(bay)
    }
  }

  expect named.size == bays.size
}

test "an overlap is refused just where the model finds a contradiction, and never with Replace" (
  fine: FineStreet,
  source: Source,
) {
  street = fine.street()
  for draft in drafts_for(fine, source) {
    _ = entered_anyway(draft, street)
    expect StretchDraft { ..draft, replaces: true }.apply_to(street) succeeds
  }
}

test "opening a stretch and saving it changes nothing" (sketch: Sketch, day: Day) {
  stretch = Sketch { ..sketch, days: sketch.days + [day] }.stretch()
  street = street_of([], [stretch])
  expect StretchDraft.editing(street, :signs, stretch).apply_to(street) == street
}

test "opening a stretch among others and saving it changes nothing" (
  fine: FineStreet,
  source: Source,
) {
  street = fine.decided()
  for stretch in street.stretches(source) {
    expect entered_anyway(StretchDraft.editing(street, source, stretch), street) == street
  }
}

test "a stretch is added to what's there, unless it's to replace it" {
  street = street_of([residents(0, 300)], [])
  var draft = StretchDraft.along(street, :orders, Span { from: 100, to: 166 })
  expect cuts_by(draft, street).map(words.what_replace_cuts)
    == ["Residents only, Mon–Fri 08:30–18:30, on 10–16.6 m"]
  expect draft.apply_to(street).orders.map(it => words.span(it.span)) == ["0–30 m", "10–16.6 m"]
  draft.replaces = true
  expect draft.apply_to(street).orders.map(it => words.span(it.span))
    == ["0–10 m", "16.6–30 m", "10–16.6 m"]
}

test "a stretch that's shortened, and its rest entered anew, changes no verdict, bay or decision" (
  fine: FineStreet,
  source: Source,
  offset: u16,
) {
  before = fine.decided()
  for whole in before.stretches(source).filter(it => it.span.size() > 1) {
    join = words.in_metres(whole.span.from + 1 + offset % (whole.span.size() - 1))
    draft = StretchDraft.editing(before, source, whole)
    shortened = entered_anyway(StretchDraft { ..draft, to: join }, before)
    var after = entered_anyway(StretchDraft { ..draft, original: none, from: join }, shortened)
    expect after.stretches(source).size == before.stretches(source).size + 1
    expect compare(after) == compare(before) and bays_of(after, source) == bays_of(before, source)
    expect drop_lapsed(edit after) == 0
  }
}

fn mistake_in(draft: StretchDraft) -> Text { refusal_of(draft, street_of([], [])) }

test "each mistake in a stretch's form is named" {
  good = StretchDraft { street_id: 0, source: :orders, from: "5", to: "30" }
  expect mistake_in(good) == ""
  expect mistake_in(StretchDraft { ..good, from: "" }).starts_with("“From” needs")
  expect mistake_in(StretchDraft { ..good, to: "7.25" }).starts_with("“To” needs")
  expect mistake_in(StretchDraft { ..good, to: "5" }).contains("end further along")
  expect mistake_in(StretchDraft { ..good, to: "30.1" }) == "The street ends at 30 m."
  expect mistake_in(StretchDraft { ..good, users: [] }) == "Choose who may park here."
  expect mistake_in(StretchDraft { ..good, kind: :no_sign }) == "Choose what this order puts here."
  expect mistake_in(StretchDraft { ..good, days: [] }) == "Choose at least one day."
  expect mistake_in(StretchDraft { ..good, end: none }).starts_with("Enter both times")
  expect mistake_in(StretchDraft { ..good, street_id: 1 }).contains("deleted in another tab")
}

test "a long bay's refusal names each bay that it clashes with, and no other stretch" {
  street = example_street()
  draft = StretchDraft {
    ..StretchDraft.along(street, :orders, Span { from: 0, to: 1200 }),
    users: [:paying],
    is_all_day: true,
  }

  expect refusal_of(draft, street).starts_with(
    "This clashes with 6–19 m, 19–36 m, 70–114 m on Monday 08:30, and with 58–70 m on Monday 07:00:"
  )
}
