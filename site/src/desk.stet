// The saved streets, the one that's open, and all that follows from it. Every change goes through
// `commit`, so each is kept at once and can be undone.
import router
import storage
import extra/undo
import widgets/toasts
import ./example { example_street }
import ./rules/casebook { Casebook }
import ./rules/comparison { Section }
import ./rules/decisions { Remedy, with_standing_decisions }
import ./rules/effects { Plan }
import ./rules/flaws { flaw_in }
import ./rules/kerb { Span, longest_street }
import ./rules/street { Source, Street }
import ./rules/tolerance { findings_on, sections_with }

// If Undo takes a new street away, it goes back to the one that was open before.
data Snapshot { casebook: Casebook, open_id: Int }

var history = undo.History<Snapshot>.new(max_steps: 100)

// Each tab has its own open street, and starts with the one that was opened last.
live last_opened = storage.slot("last-opened", 0)
var open_id = @last_opened.value

live saved = storage.slot(
  "casebook",
  Casebook { streets: [example_street()] },
  area: :unsent,
  on.outside_change: @history.clear(),
)

pub live streets = @saved.value.streets
pub live street = with_standing_decisions(@saved.value.street_or_first(@open_id))
pub live findings = findings_on(@street)

// Each difference is in one of these two lists.
pub live cards = sections_with(@findings, :differs)
pub live within_tolerance = sections_with(@findings, :within_tolerance)

pub live unsurveyed = comparison.unsurveyed(@street)
pub live plan = Plan(@street)

pub live is_unreadable = @saved.is_unreadable
pub live is_unsaved = @saved.has_failed
pub live can_undo = @history.can_undo()
pub live can_redo = @history.can_redo()

// What was saved, if it couldn't be read. The slot moves that to another key at its next save.
pub var unreadable_text: Text? = none

task find_unreadable_text {
  restart on @is_unreadable

  @unreadable_text =
    Storage.get(:unsent, if @is_unreadable { "casebook" } else { "casebook.unread" })
}

task guard_unsaved_work {
  run while @is_unsaved

  await router.ask_before_leaving("Your latest changes have not been saved. Leave anyway?")
}

pub fn open(id: Int) {
  @open_id = id
  @last_opened.set(id)
}

// Ids are random, so that two tabs don't give out the same one.
fn new_id() -> Int { Random.below(1 << 50) }

pub fn blank_street() -> Street { Street { id: new_id(), name: "", length: longest_street } }

// Returns false if another tab got there first.
pub fn save(take changed: Street) -> ignorable Bool {
  lapsed = decisions.drop_lapsed(edit changed)
  var casebook = copy @saved.value
  casebook.put(changed)
  if not commit(casebook) { return false }

  if lapsed > 0 {
    toasts.show(
      "That changed {lapsed.with_noun("difference", "differences")} that you had decided, so the work for that kerb was withdrawn."
    )
  }

  true
}

pub fn decide(difference: Section, remedy: Remedy?) {
  var changed = copy @street
  decisions.decide(edit changed, difference, remedy)
  save(changed)
}

// Records that the work decided for this span has been done.
pub fn finish_work(span: Span) {
  var changed = copy @street
  decisions.finish(edit changed, span)
  save(changed)
}

pub fn delete_stretch(source: Source, index: Int) {
  var stretches = copy @street.stretches(source)
  stretches.remove(index)
  save(@street.with_stretches(source, stretches))
}

pub fn delete_street() {
  name = copy @street.name
  var casebook = copy @saved.value
  casebook.remove(@street.id)
  if commit(casebook) { toasts.show("Deleted {name}. Undo brings it back.") }
}

// Adds the sound streets of a backup as one change, and returns how many of them were new. That's
// none if another tab got there first.
pub fn adopt(found: [Street]) -> Int? {
  var casebook = copy @saved.value
  for one in found {
    if flaw_in(one) is none { casebook.adopt(copy one, new_id()) }
  }

  count = casebook.streets.size - @streets.size
  if commit(casebook) { count } else { none }
}

// Every street as it would be shown, with any saves that this tab has missed.
pub fn newest_casebook() -> Casebook {
  @saved.read_again()
  Casebook { streets: @streets.map(with_standing_decisions) }
}

pub fn undo_change() {
  var state = snapshot()
  if @history.undo(edit state) { store(state) }
}

pub fn redo_change() {
  var state = snapshot()
  if @history.redo(edit state) { store(state) }
}

fn snapshot() -> Snapshot { Snapshot { casebook: @saved.value, open_id: @open_id } }

fn commit(casebook: Casebook) -> Bool {
  before = snapshot()
  if not store(Snapshot { casebook, open_id: @open_id }) { return false }

  if casebook != before.casebook { @history.record(before) }
  true
}

// Saves the streets, and opens one that has changed, so that she sees what was done. A tab that has
// been asleep may have missed another's saves. Then it takes those instead, and returns false.
fn store(next: Snapshot) -> ignorable Bool {
  seen = copy @saved.value
  if not @saved.change(newest => newest.replace_if_still(seen, next.casebook)) {
    toasts.show(
      "Another tab had changed your streets, so that wasn’t done. They’re up to date now, and you can try again.",
      kind: :warning,
      duration: 0s,
    )
    return false
  }

  changed: read Street? = next.casebook.streets.first_where(one => not seen.streets.has(one))
  open(changed?.id else next.open_id)
  true
}
