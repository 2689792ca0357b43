// The bays along one kerb, and how many residents' cars they hold.
import ./hours { WeekMinute, week_minutes }
import ./kerb { Span, Stretch, next_end, restrictions_at }
import ./restriction { Access, Restriction, access_at, next_change }
import ./runs { Run }
import ./street { CarLength, Source, Street, StreetLength }

pub type Timetable = List<Run<Access>>

// An unbroken length of kerb with one timetable. A yellow line is a bay that's kept for nobody.
pub data Bay { span: Span, timetable: Timetable, cars: Int }

fn timetable_of(restrictions: [Restriction]) -> Timetable {
  claim runs.tiles(result, week_minutes)
  claim every period in result {
    every minute in period.from..period.to { access_at(restrictions, minute) == period.value }
  }

  runs.cut(
    week_minutes,
    minute => access_at(restrictions, minute),
    minute => next_change(restrictions, minute),
  )
}

fn timetable_at(stretches: [Stretch], place: Int) -> Timetable {
  timetable_of(restrictions_at(stretches, place))
}

fn is_restricted(timetable: [Run<Access>]) -> Bool {
  claim result == any period in timetable { period.value is :only(_) }

  timetable.any(period => period.value != :anyone)
}

pub fn find_bays(stretches: [Stretch], length: StreetLength, car: CarLength) -> List<Bay> {
  // A bay holds all the whole cars that fit in it, and no part of one.
  claim every bay in result {
    bay.cars * car <= bay.span.to - bay.span.from < (bay.cars + 1) * car
  }

  // Nothing breaks a bay, and it goes on until something does.
  claim every bay in result {
    every place in bay.span.from..bay.span.to { timetable_at(stretches, place) == bay.timetable }
  }

  claim every bay in result {
    (bay.span.from == 0 or timetable_at(stretches, bay.span.from - 1) != bay.timetable)
      and (bay.span.to == length or timetable_at(stretches, bay.span.to) != bay.timetable)
  }

  // No kerb is counted twice, and no restricted kerb is left out.
  claim every i in 1..result.size { result[i - 1].span.to <= result[i].span.from }
  claim every place in 0..length {
    if is_restricted(timetable_at(stretches, place)) {
      any bay in result { bay.span.has(place) }
    }
  }

  lengths = runs.cut(
    length,
    place => timetable_at(stretches, place),
    place => next_end(stretches, place, length),
  )

  var bays = List<Bay>()
  for i, run in lengths {
    invariant every place in 0..(if i == 0 { 0 } else { lengths[i - 1].to }) {
      if is_restricted(timetable_at(stretches, place)) {
        any bay in bays { bay.span.has(place) }
      }
    }

    if not is_restricted(run.value) { continue }
    span = Span { from: run.from, to: run.to }
    bays.push(Bay { span, timetable: run.value, cars: span.size() / car })
  }

  bays
}

pub fn bays_of(street: Street, source: Source) -> List<Bay> {
  find_bays(street.stretches(source), street.length, street.car_length)
}

pub fn Bay.access_at(self, minute: WeekMinute) -> Access {
  period = @timetable.first_where(it => it.has(minute)) else panic("a timetable fills the week")
  period.value
}

// How much of the week the bay is kept for residents, alone or with others.
pub fn Bay.resident_minutes(self) -> Int {
  @timetable.filter(period => period.value.is_kept_for(:residents)).sum(period => period.size())
}

pub fn resident_spaces_at(bays: [Bay], minute: WeekMinute) -> Int {
  bays.sum(bay => if bay.access_at(minute).is_kept_for(:residents) { bay.cars } else { 0 })
}

// `spaces` are those kept for residents at any time of the week. `space_minutes` adds up how long
// each one is kept for, so that a change of hours has an effect too.
pub data Supply { spaces: Int, space_minutes: Int }

pub fn resident_supply(bays: [Bay]) -> Supply {
  Supply {
    spaces: bays.sum(bay => if bay.resident_minutes() > 0 { bay.cars } else { 0 }),
    space_minutes: bays.sum(bay => bay.cars * bay.resident_minutes()),
  }
}

pub fn Supply.minus(self, other: Supply) -> Supply {
  Supply { spaces: @spaces - other.spaces, space_minutes: @space_minutes - other.space_minutes }
}
