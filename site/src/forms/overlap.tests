import ../rules/generators { FineStreet }
import ../rules/street { Source }
import ./helpers { drafts_for, refusal_of }

test "the warning says that both will apply just when Save accepts the overlap" (
  fine: FineStreet,
  source: Source,
) {
  street = fine.street()
  for whole in drafts_for(fine, source) {
    for draft in [whole, StretchDraft { ..whole, days: [] }, StretchDraft { ..whole, users: [] }] {
      refusal = refusal_of(draft, street)

      // The box to tick comes with the warning.
      warning = warning_for(draft, street) else {
        expect not refusal.contains("Replace")
        continue
      }

      expect warning.contains("satisfy both") == refusal.is_empty()
      expect warning.contains("contradicts") == refusal.contains("Replace")
    }
  }
}
