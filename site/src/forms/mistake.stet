// Why a form can't be saved, in the words that she reads.
import ../rules/street { Street }

pub data Mistake { message: Text }

// If another tab deletes the street that a form was opened on, a different one is open in its
// place.
pub fn check_not_deleted(opened_id: Int, street: Street) {
  claim fails == (street.id != opened_id)

  if street.id != opened_id {
    fail Mistake { message: "This street has been deleted in another tab." }
  }
}
