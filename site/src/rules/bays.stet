// The bays along one kerb, and how many residents' cars they hold.
import ./hours { WeekMinute, week_minutes }
import ./kerb { Distance, Span, Stretch, next_end, restrictions_at }
import ./parking {
  Measure, are_alike, is_controlled, is_for_residents, is_for_residents_alone, is_free_all_week,
  is_unbroken, minutes_kept, tally, turns_away, worth,
}
import ./restriction { Access, Group, Restriction, access_at, next_change }
import ./runs { Run }
import ./street { CarLength, Source, Street, StreetLength }

part proofs/bays

pub type Timetable = List<Run<Access>>

// An unbroken length of kerb with one timetable. A yellow line is a bay that's kept for nobody.
pub type Bay { pub readonly span: Span, pub readonly timetable: Timetable, pub readonly cars: Int }
  claim runs.tiles(@timetable, week_minutes)

fn timetable_of(restrictions: [Restriction]) -> Timetable {
  claim runs.tiles(result, week_minutes)
  claim every period in result {
    every minute in period.from..period.to { access_at(restrictions, minute) == period.value }
  }

  runs.cut(
    week_minutes,
    minute => access_at(restrictions, minute),
    minute => next_change(restrictions, minute),
  )
}

fn timetable_at(stretches: [Stretch], place: Int) -> Timetable {
  timetable_of(restrictions_at(stretches, place))
}

fn timetables_along(stretches: [Stretch], length: StreetLength) -> List<Run<Timetable>> {
  runs.cut(
    length,
    place => timetable_at(stretches, place),
    place => next_end(stretches, place, length),
  )
}

fn is_restricted(timetable: [Run<Access>]) -> Bool {
  claim result == any period in timetable { period.value is :only(_) }

  timetable.any(period => period.value != :anyone)
}

pub fn find_bays(stretches: [Stretch], length: StreetLength, car: CarLength) -> List<Bay> {
  // A bay holds all the whole cars that fit in it, and no part of one.
  claim every bay in result {
    bay.cars * car <= bay.span.to - bay.span.from < (bay.cars + 1) * car
  }

  // Nothing breaks a bay, and it goes on until something does.
  claim every bay in result {
    every place in bay.span.from..bay.span.to { timetable_at(stretches, place) == bay.timetable }
  }

  claim every bay in result {
    (bay.span.from == 0 or timetable_at(stretches, bay.span.from - 1) != bay.timetable)
      and (bay.span.to == length or timetable_at(stretches, bay.span.to) != bay.timetable)
  }

  // The bays are just the restricted kerb, and none of it is counted twice.
  claim every bay in result { bay.span.to <= length and is_restricted(bay.timetable) }
  claim every i in 1..result.size { result[i - 1].span.to <= result[i].span.from }
  claim every place in 0..length {
    if is_restricted(timetable_at(stretches, place)) {
      any bay in result { bay.span.has(place) }
    }
  }

  lengths = timetables_along(stretches, length)
  prove every run in lengths { runs.tiles(run.value, week_minutes) }
  prove every place in 0..length {
    any run in lengths { run.has(place) }
  }

  prove every later in 0..lengths.size {
    every earlier in 0..later { lengths[earlier].to <= lengths[later].from }
  }

  lengths.filter(run => is_restricted(run.value)).map(run => Bay {
    span: Span { from: run.from, to: run.to },
    timetable: run.value,
    cars: run.size() / car,
  })
}

pub fn bays_of(street: Street, source: Source) -> List<Bay> {
  find_bays(street.stretches(source), street.length, street.car_length)
}

fn Bay.period_at(self, minute: WeekMinute) -> read Run<Access> {
  claim never panics

  @timetable.first_where(it => it.has(minute)) else panic("a timetable fills the week")
}

pub fn Bay.access_at(self, minute: WeekMinute) -> Access {
  claim never panics

  @period_at(minute).value
}

// Returns the next minute at which any of the bays changes hands.
pub fn next_turn(bays: [Bay], minute: WeekMinute) -> Int {
  claim minute < result <= week_minutes
  claim every later in minute..result {
    every bay in bays { bay.access_at(later) == bay.access_at(minute) }
  }

  bays.map(bay => bay.period_at(minute).to).min() else week_minutes
}

// How much of the week the bay is kept for residents, alone or with others.
pub fn Bay.resident_minutes(self) -> Int {
  claim result == kept_in(@timetable)

  @timetable.filter(period => period.value.is_kept_for(:residents)).sum(period => period.size())
}

pub fn resident_spaces_at(bays: [Bay], minute: WeekMinute) -> Int {
  claim result == total_of(bays, :spaces_at(minute))

  bays.sum(bay => if bay.access_at(minute).is_kept_for(:residents) { bay.cars } else { 0 })
}

pub fn unshared_spaces_at(bays: [Bay], minute: WeekMinute) -> Int {
  claim result == total_of(bays, :unshared_at(minute))

  bays.sum(bay => if bay.access_at(minute).is_kept_only_for(:residents) { bay.cars } else { 0 })
}

// `spaces` are those kept for residents at any time of the week. `space_minutes` adds up how long
// each one is kept for, so that a change of hours has an effect too.
pub data Supply { spaces: Int, space_minutes: Int }

pub fn resident_supply(bays: [Bay]) -> Supply {
  claim result.spaces == total_of(bays, :spaces)
  claim result.space_minutes == total_of(bays, :space_minutes)

  Supply {
    spaces: bays.sum(bay => if bay.resident_minutes() > 0 { bay.cars } else { 0 }),
    space_minutes: bays.sum(bay => bay.cars * bay.resident_minutes()),
  }
}

pub fn Supply.minus(self, other: Supply) -> Supply {
  Supply { spaces: @spaces - other.spaces, space_minutes: @space_minutes - other.space_minutes }
}
