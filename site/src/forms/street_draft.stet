// A street's details as they stand in their form.
import ../rules/flaws { is_sound }
import ../rules/kerb { longest_street }
import ../rules/street { CarLength, Street, StreetLength, Tolerance, fit_within, usual_car_length }
import ../words
import ./mistake { Mistake, check_not_deleted }

// `original` is the street as it was when the form was opened, if this isn't a new one.
pub data StreetDraft {
  original: Street? = none,
  name: Text = "",
  side: Text = "",
  length: Text = "",
  car_length: Text = words.in_metres(usual_car_length),
  tolerance: Text = "0",
}

pub fn StreetDraft.editing(street: Street) -> StreetDraft {
  StreetDraft {
    original: street,
    name: street.name,
    side: street.side,
    length: words.in_metres(street.length),
    car_length: words.in_metres(street.car_length),
    tolerance: words.in_metres(street.tolerance),
  }
}

// Returns the street with the details that she has changed, and with all its stretches.
pub fn StreetDraft.apply_to(self, take street: Street) -> Street {
  claim if succeeds { not result.name.is_blank() }
  claim if succeeds and is_sound(street) { is_sound(result) }
  claim if succeeds {
    (result.id, result.decisions) == (street.id, street.decisions)
      and (result.orders, result.signs) == (street.orders, street.signs)
  }

  // A detail that has changed since the form was opened is never put back as it was.
  claim if succeeds and @original is some(was) {
    (result.name != was.name or street.name == was.name)
      and (result.side != was.side or street.side == was.side)
      and (result.length != was.length or street.length == was.length)
      and (result.car_length != was.car_length or street.car_length == was.car_length)
      and (result.tolerance != was.tolerance or street.tolerance == was.tolerance)
  }

  // Each detail that she has changed is saved as she typed it.
  claim if succeeds {
    (result.name == @name.trim() or @original?.name == @name.trim())
      and (result.side == @side.trim() or @original?.side == @side.trim())
      and (read_length(@length) == result.length or read_length(@length) == @original?.length)
      and (read_car_length(@car_length) == result.car_length
        or read_car_length(@car_length) == @original?.car_length)
      and (read_tolerance(@tolerance) == result.tolerance
        or read_tolerance(@tolerance) == @original?.tolerance)
  }

  if @original is some(was) { check_not_deleted(was.id, street) }
  name = latest<Text>(@name.trim(), @original?.name, street.name)
  if name.is_blank() { fail Mistake { message: "Give the street a name." } }
  typed_length = read_length(@length) else fail Mistake {
    message: "The kerb’s length must be from 1 to {words.distance(longest_street)}, to the nearest 0.1 m.",
  }

  typed_car_length = read_car_length(@car_length)
    else fail Mistake { message: "A car’s space must be from 2 to 10 m, to the nearest 0.1 m." }
  typed_tolerance = read_tolerance(@tolerance) else fail Mistake {
    message: "The measuring tolerance must be from 0 to 1 m, to the nearest 0.1 m.",
  }

  length = latest(typed_length, @original?.length, street.length)
  if not fit_within(street.orders, length) or not fit_within(street.signs, length) {
    fail Mistake {
      message: "Some stretches go past {words.distance(length)}. Shorten or delete those first.",
    }
  }

  side = latest<Text>(@side.trim(), @original?.side, street.side)
  car_length = latest(typed_car_length, @original?.car_length, street.car_length)
  tolerance = latest(typed_tolerance, @original?.tolerance, street.tolerance)
  Street { ..street, name, side, length, car_length, tolerance }
}

// Another tab may have changed a detail that she has left alone.
fn latest<T: Equal + Owned>(take typed: T, when_opened: T?, take saved: T) -> T {
  if when_opened == typed { saved } else { typed }
}

fn read_length(typed: Str) -> StreetLength? { StreetLength.of(try words.read_distance(typed)) }

fn read_car_length(typed: Str) -> CarLength? { CarLength.of(try words.read_distance(typed)) }

fn read_tolerance(typed: Str) -> Tolerance? { Tolerance.of(try words.read_distance(typed)) }
