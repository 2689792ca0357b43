// What the officer's decisions do to resident spaces.
import ./bays { Bay, Supply, bays_of, find_bays, resident_supply }
import ./decisions { Remedy, after_work }
import ./kerb { Span, Stretch, inside, outside }
import ./street { Source, Street }

pub fn supply_in(street: Street, source: Source) -> Supply {
  resident_supply(bays_of(street, source))
}

// The street as it will be once the decided work is done, with its bays.
pub type Plan { pub readonly street: Street, ordered_bays: List<Bay>, signed_bays: List<Bay> }

pub fn Plan.new(now: Street) -> Plan {
  street = after_work(now)
  Plan { ordered_bays: bays_of(street, :orders), signed_bays: bays_of(street, :signs), street }
}

pub fn Plan.bays(self, source: Source) -> read List<Bay> {
  match source {
    :orders => @ordered_bays
    :signs => @signed_bays
  }
}

// What one remedy would change, given her other decisions. Those matter, since it may take two
// remedies together to make room for one car.
pub fn Plan.effect_of(self, now: Street, span: Span, remedy: Remedy) -> Supply {
  reach = with_neighbours(span, @bays(remedy.changes))
  beside = outside(inside(@street.stretches(remedy.changes), reach), span)
  as_ordered = supply_of(beside + inside(now.orders, span), now)
  as_signed = supply_of(beside + inside(now.signs, span), now)
  match remedy {
    :change_sign => as_ordered.minus(as_signed)
    :amend_order => as_signed.minus(as_ordered)
  }
}

// Only the bays that touch a span can gain or lose by it, so a long street needn't all be
// recounted.
fn with_neighbours(span: Span, all: [Bay]) -> Span {
  Span {
    from: all.first_where(bay => bay.span.has(span.from - 1))?.span.from else span.from,
    to: all.first_where(bay => bay.span.has(span.to))?.span.to else span.to,
  }
}

fn supply_of(stretches: [Stretch], street: Street) -> Supply {
  resident_supply(find_bays(stretches, street.length, street.car_length))
}
