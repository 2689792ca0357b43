// All the streets that the desk keeps.
import json { Json }
import ./decisions { drop_lapsed, is_difference, is_up_to_date }
import ./flaws { is_sound }
import ./street { Street }

pub data Casebook { streets: List<Street> } where streets.size > 0, "must have a street"
pub Casebook is Json

// The street may have been deleted, in this tab or another, and then the first one stands in.
pub fn Casebook.street_or_first(self, id: Int) -> read Street {
  @streets.first_where(street => street.id == id) else @streets[0]
}

pub fn Casebook.replace_if_still(edit self, seen: Casebook, next: Casebook) -> Bool {
  if self != seen { return false }
  self = next
  true
}

// Replaces the street that has this one's id, or else adds it. Lapsed decisions have to go first.
pub fn Casebook.put(edit self, take street: Street) {
  proved require is_up_to_date(street)
  claim @street_or_first(street.id) == street
  claim every other in old @streets { other.id == street.id or @streets.has(other) }

  if @streets.find_where(other => other.id == street.id) is some(index) {
    @streets[index] = street
  } else {
    @streets.push(street)
  }
}

// The last street stays, so that there's always one to show.
pub fn Casebook.remove(edit self, id: Int) {
  claim every other in old @streets { other.id == id or @streets.has(other) }
  claim @streets.any(kept => kept.id == id) == (old @streets).all(other => other.id == id)

  rest = @streets.filter(street => street.id != id)
  if not rest.is_empty() { @streets = rest }
}

// Adds a street from a backup under a new id, unless it's here already. It never replaces a street,
// since the one that's here may have newer work in it.
pub fn Casebook.adopt(edit self, take street: Street, new_id: Int) {
  proved require is_sound(street)
  claim @streets.starts_with(old @streets)
  claim any kept in @streets {
    kept.orders == street.orders
      and kept.signs == street.signs
      and (kept.length, kept.car_length) == (street.length, street.car_length)
      and kept.tolerance == street.tolerance
      and (kept.name == street.name or kept.name == "{street.name} (from backup)")
      and kept.side == street.side
      and every decision in street.decisions {
        kept.decisions.has(decision) == is_difference(street, decision.difference)
      }
  }

  _ = drop_lapsed(edit street)
  renamed = Street { ..street, name: "{street.name} (from backup)" }
  if @holds(street) or @holds(renamed) { return }
  is_name_taken = @streets.any(other => other.name == street.name and other.side == street.side)
  adopted = if is_name_taken { renamed } else { street }
  @streets.push(Street { ..adopted, id: new_id })
}

fn Casebook.holds(self, street: Street) -> Bool {
  @streets.any(other => Street { ..copy other, id: street.id } == street)
}
