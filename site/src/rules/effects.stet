// What the officer's decisions do to resident spaces.
import ./bays { Supply, bays_of, resident_supply }
import ./comparison { Section }
import ./decisions { Remedy, after_work, carry_out, decide }
import ./street { Source, Street }

pub fn supply_in(street: Street, source: Source) -> Supply {
  resident_supply(bays_of(street, source))
}

// What one remedy would change, given her other decisions. Those matter, since it may take two
// remedies together to make room for one car.
pub fn effect_of(street: Street, difference: Section, remedy: Remedy) -> Supply {
  var undecided = copy street
  decide(edit undecided, difference, none)
  var trial = after_work(undecided)
  before = supply_in(trial, remedy.changes)
  carry_out(edit trial, difference.span, remedy)
  supply_in(trial, remedy.changes).minus(before)
}
