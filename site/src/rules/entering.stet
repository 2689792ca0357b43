// Enters a stretch in a street's orders or its survey, unless it contradicts what's there.
import ./contradictions { contradiction_in, contradicts, keeps_a_user }
import ./flaws { is_sound, is_sound_in }
import ./kerb { Stretch, is_covered, outside, restrictions_at }
import ./restriction { are_the_same }
import ./street { Source, Street }

// `original` is the stretch that's being edited, if this isn't a new one.
pub data Entry { source: Source, stretch: Stretch, original: Stretch?, replaces: Bool }

pub data OriginalIsGone {}

// An edited stretch keeps its place in the list, and a new one goes last.
fn position_in(stretches: [Stretch], original: Stretch?) -> Int {
  edited = original else return stretches.size
  stretches.find(edited) else fail OriginalIsGone {}
}

pub fn all_but(stretches: List<Stretch>, original: Stretch?) -> List<Stretch> {
  claim if succeeds {
    if original is some(edited) {
      is_permutation(result + [edited], stretches)
    } else {
      result == stretches
    }
  }

  claim if succeeds {
    every other in result { stretches.has(other) }
  }

  var others = copy stretches
  if original is not none { others.remove(position_in(stretches, original)) }
  others
}

// Returns the street with the entry in it, or fails with a Contradiction or OriginalIsGone.
pub fn enter(take street: Street, entry: Entry) -> Street {
  spec before = (old street).stretches(entry.source)
  spec span = entry.stretch.span
  claim if succeeds and is_sound(street) and is_sound_in(entry.source, entry.stretch) {
    is_sound(result)
  }

  // Entering an order never passes for a survey, nor a sign for an order.
  claim if succeeds {
    if entry.source is :orders {
      result.signs == street.signs
    } else {
      result.orders == street.orders
    }
  }

  // The stretch is entered, and no other kerb gains or loses a restriction or a survey.
  claim if succeeds {
    after = result.stretches(entry.source)
    after.has(entry.stretch) and every place in 0..street.length {
      span.has(place)
        or (entry.original is some(original) and original.span.has(place))
        or (are_the_same(restrictions_at(after, place), restrictions_at(before, place))
          and is_covered(after, place) == is_covered(before, place))
    }
  }

  // It's refused just for a contradiction, and never with Replace.
  claim if all_but(before, entry.original) returns others {
    fails == (not entry.replaces and contradicts(entry.stretch, entry.original, others))
  }

  // Kerb that she has just entered as having no sign is left with none.
  claim if succeeds and entry.stretch.restriction is none {
    every place in span.from..span.to {
      restrictions_at(result.stretches(entry.source), place).is_empty()
        or (entry.original is some(original)
          and original.restriction is none
          and original.span.has(place))
    }
  }

  // Wherever and whenever the bays in force had a user in common, they still have.
  claim if succeeds { keeps_a_user(before, result.stretches(entry.source)) }

  Entry { source, stretch, original, replaces } = entry
  var stretches = all_but(street.stretches(source), original)
  spec rest = if replaces { outside(stretches, span) } else { stretches }
  if replaces {
    stretches = outside(stretches, stretch.span) + [stretch]
  } else {
    if contradiction_in(stretch, original, stretches) is some(found) { fail found }
    stretches.insert(position_in(street.stretches(source), original), stretch)
  }

  proof contradictions.entry_keeps_a_user(before, rest, stretch, stretches)
  street.with_stretches(source, stretches)
}
