import ../rules/generators { FineStreet }
import ../rules/street { Source, Street }
import ./stretch_draft { StretchDraft }

// This is empty if the stretch is accepted.
pub fn refusal_of(draft: StretchDraft, street: Street) -> Text {
  _ = draft.apply_to(street) catch mistake { return mistake.message }
  ""
}

// Each entry as a new stretch, and as an edit of each stretch that's there.
pub fn drafts_for(fine: FineStreet, source: Source) -> List<StretchDraft> {
  street = fine.street()
  var drafts = List<StretchDraft>()
  for entry in fine.entries().filter(it => source is :signs or it.restriction is not none) {
    draft = StretchDraft { ..StretchDraft.editing(street, source, entry), original: none }
    drafts.push(draft)
    for original in street.stretches(source) { drafts.push(StretchDraft { ..draft, original }) }
  }

  drafts
}
