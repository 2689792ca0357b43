import time { TimeOfDay }
import ../rules/hours { DayMinute }

const minute_ms = 60_000

pub fn to_time(clock: DayMinute) -> TimeOfDay {
  TimeOfDay.from_ms_since_midnight(clock * minute_ms)
}

pub fn to_clock(entered: TimeOfDay) -> DayMinute { entered.ms_since_midnight() / minute_ms }

pub view ClockField(clock: DayMinute, on.set: DayMinute, ...input) {
  <input type="time" value={to_time(clock)} on.input={on.set(to_clock(value))} .../>
}
