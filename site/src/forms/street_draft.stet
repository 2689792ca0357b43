// A street's details as they stand in their form.
import ../rules/flaws { is_sound }
import ../rules/kerb { longest_street }
import ../rules/street { CarLength, Street, StreetLength, fit_within, usual_car_length }
import ../words
import ./stretch_draft { Mistake }

// `original` is the street as it was when the form was opened, if this isn't a new one.
pub data StreetDraft {
  original: Street? = none,
  name: Text = "",
  side: Text = "",
  length: Text = "",
  car_length: Text = words.in_metres(usual_car_length),
}

pub fn StreetDraft.editing(street: Street) -> StreetDraft {
  StreetDraft {
    original: street,
    name: street.name,
    side: street.side,
    length: words.in_metres(street.length),
    car_length: words.in_metres(street.car_length),
  }
}

// Returns the street with these details, and with all its stretches.
pub fn StreetDraft.apply_to(self, take street: Street) -> Street {
  claim if succeeds { not result.name.is_blank() }
  claim if succeeds and is_sound(street) { is_sound(result) }
  claim if succeeds {
    (result.id, result.decisions) == (street.id, street.decisions)
      and (result.orders, result.signs) == (street.orders, street.signs)
  }

  // A detail that has changed since the form was opened is never put back as it was.
  claim if succeeds and @original is some(was) {
    (result.name != was.name or street.name == was.name)
      and (result.side != was.side or street.side == was.side)
      and (result.length != was.length or street.length == was.length)
      and (result.car_length != was.car_length or street.car_length == was.car_length)
  }

  if @name.is_blank() { fail Mistake { message: "Give the street a name." } }
  length = read_length(@length) else fail Mistake {
    message: "The kerb’s length must be from 1 to {words.distance(longest_street)}, to the nearest 0.1 m.",
  }

  car_length = read_car_length(@car_length)
    else fail Mistake { message: "A car’s space must be from 2 to 10 m, to the nearest 0.1 m." }
  if not fit_within(street.orders, length) or not fit_within(street.signs, length) {
    fail Mistake {
      message: "Some stretches go past {words.distance(length)}. Shorten or delete those first.",
    }
  }

  Street { ..street, name: @name.trim(), side: @side.trim(), length, car_length }
}

fn read_length(typed: Str) -> StreetLength? { StreetLength.of(try words.read_distance(typed)) }

fn read_car_length(typed: Str) -> CarLength? { CarLength.of(try words.read_distance(typed)) }
