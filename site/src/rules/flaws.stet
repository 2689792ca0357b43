// What the forms refuse, and a backup file could still hold. These aren't rules of the Street type,
// since a browser that has already saved such a street would then be unable to read any of them.
import ./decisions { are_decided_once }
import ./kerb { Stretch }
import ./street { Source, Street }

pub table Flaw  | description: Str {
  no_name       | "it has no name"
  no_days       | "one of its restrictions has no days"
  empty_order   | "one of its orders has no restriction"
  decided_twice | "one of its differences is decided twice"
}

pub spec fn is_sound(street: Street) -> Bool {
  not street.name.is_blank()
    and (every order in street.orders { is_sound_in(:orders, order) })
    and (every sign in street.signs { is_sound_in(:signs, sign) })
    and are_decided_once(street.decisions)
}

pub spec fn is_sound_in(source: Source, stretch: Stretch) -> Bool {
  if stretch.restriction is some(rule) { rule.hours.days.size > 0 } else { source is :signs }
}

pub fn flaw_in(street: Street) -> Flaw? {
  claim (result is none) == is_sound(street)

  if street.name.is_blank() { return :no_name }
  if street.orders.any(has_no_days) or street.signs.any(has_no_days) { return :no_days }
  if street.orders.any(order => order.restriction is none) { return :empty_order }
  for i, decision in street.decisions {
    if street.decisions[..i].any(earlier => earlier.difference == decision.difference) {
      return :decided_twice
    }
  }

  none
}

fn has_no_days(stretch: Stretch) -> Bool {
  stretch.restriction is some(rule) and rule.hours.days.is_empty()
}
