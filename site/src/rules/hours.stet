// The week, and the days and hours that a restriction applies. A minute of the week is counted from
// midnight at the start of Monday.

pub const day_minutes = 24 * 60
pub const week_minutes = 7 * day_minutes

pub type WeekMinute = Int where 0 <= it < week_minutes
pub type DayMinute = Int where 0 <= it < day_minutes

pub table Day | short: Str | long: Str {
  monday      | "Mon"      | "Monday"
  tuesday     | "Tue"      | "Tuesday"
  wednesday   | "Wed"      | "Wednesday"
  thursday    | "Thu"      | "Thursday"
  friday      | "Fri"      | "Friday"
  saturday    | "Sat"      | "Saturday"
  sunday      | "Sun"      | "Sunday"
}

// The week goes round, so the day before its first minute is Sunday.
pub fn day_of(minute: Int) -> Day { Day.all[minute.floor_div(day_minutes).floor_mod(7)] }

pub fn clock_of(minute: Int) -> DayMinute { minute.floor_mod(day_minutes) }

pub fn Day.at(self, clock: DayMinute) -> WeekMinute { Int(self) * day_minutes + clock }

// `days` are the days on which the hours begin. They last until the clock next shows `end`, so
// hours that start and end at the same time last for 24 hours.
pub data Hours { days: List<Day>, start: DayMinute, end: DayMinute }

pub fn Hours.is_overnight(self) -> Bool { 0 < @end <= @start }

pub fn Hours.has(self, minute: WeekMinute) -> Bool {
  // Hours last their full length from each start, past midnight and past the end of the week.
  spec length = if @start < @end { @end - @start } else { @end + day_minutes - @start }
  claim result == any day in @days {
    day.at(@start) <= minute < day.at(@start) + length
      or minute + week_minutes < day.at(@start) + length
  }

  clock = clock_of(minute)
  began_today = @days.has(day_of(minute)) and clock >= @start
  if @start < @end { return began_today and clock < @end }
  began_today or (@days.has(day_of(minute - day_minutes)) and clock < @end)
}

// Returns the next minute at which these hours might begin or end.
pub fn Hours.next_edge(self, minute: WeekMinute) -> Int {
  claim minute < result <= week_minutes
  claim every later in minute..result { @has(later) == @has(minute) }

  clock = clock_of(minute)
  var edge = day_minutes
  if @start > clock { edge = @start }
  if @end > clock { edge = min(edge, @end) }
  minute - clock + edge
}
