// Short ways to write streets in tests.
import ./comparison { Section, compare }
import ./decisions { Decision, Remedy }
import ./hours { Day, Hours }
import ./kerb { Distance, Span, Stretch }
import ./restriction { Group, Restriction }
import ./street { Street }

pub const weekdays: List<Day> = [:monday, :tuesday, :wednesday, :thursday, :friday]

// Mon–Fri 08:30–18:30, which are also the hours that a new stretch's form starts with.
pub const zone_hours = Hours { days: weekdays, start: 8 * 60 + 30, end: 18 * 60 + 30 }

pub fn kept(
  from: Distance,
  to: Distance,
  users: List<Group>,
  hours: Hours = zone_hours,
) -> Stretch {
  Stretch { span: Span { from, to }, restriction: Restriction { users, hours } }
}

pub fn no_sign(from: Distance, to: Distance) -> Stretch {
  Stretch { span: Span { from, to }, restriction: none }
}

pub fn street_of(orders: List<Stretch>, signs: List<Stretch>) -> Street {
  Street { name: "Test Street", length: 300, orders, signs }
}

pub fn residents(from: Distance, to: Distance) -> Stretch { kept(from, to, [:residents]) }

// This lasts all week. For a ban in the zone's hours, use `kept` with no users.
pub fn no_waiting(from: Distance, to: Distance) -> Stretch {
  kept(from, to, [], hours: Hours { days: Day.all, start: 0, end: 0 })
}

// Its bay measures 0.2 m short at one end, and 0.3 m at the other.
pub fn elm_road() -> Street {
  Street {
    name: "Elm Road",
    length: 400,
    tolerance: 3,
    orders: [no_waiting(0, 100), residents(100, 300), no_waiting(300, 400)],
    signs: [no_waiting(0, 102), residents(102, 297), no_waiting(297, 400)],
  }
}

// These include any that are within tolerance.
pub fn differences(street: Street) -> List<Section> {
  compare(street).filter(section => section.agreement() == :different)
}

// The page never makes both, but a saved street may have them. "Change the sign" comes first.
pub fn decided_both_ways(difference: Section) -> List<Decision> {
  Remedy.all.map(remedy => Decision { difference, remedy })
}
