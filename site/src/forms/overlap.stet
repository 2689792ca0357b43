// What a stretch's form tells her, before she saves, about the other restrictions on its kerb.
import ../rules/entering { Entry, all_but, enter }
import ../rules/street { Street }
import ../rules/terms { Term, terms_along }
import ./stretch_draft { StretchDraft }

// The restrictions that Replace would cut, each with the kerb that it would lose. They're in order
// along the street.
pub fn cuts_by(draft: StretchDraft, street: Street) -> List<Term> {
  span = draft.span(street) catch _ { return [] }
  others = all_but(street.stretches(draft.source), draft.original) catch _ { return [] }
  terms_along(others, span)
}

// This tries the entry, so that it can't promise what Save will refuse.
pub fn warning_for(draft: StretchDraft, street: Street) -> Text? {
  if cuts_by(draft, street).is_empty() { return none }

  sharing = "This shares kerb with what is listed below."
  entry = draft.entry(street) catch _ { return sharing }
  _ = enter(street, Entry { ..entry, replaces: false }) catch _ {
    if draft.replaces { return sharing }
    return "This contradicts what is there, and can’t be saved unless you replace that."
  }

  "{sharing} Unless you replace what is there, that still applies, and a driver has to satisfy both."
}
