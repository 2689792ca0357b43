// The time of the week and the place that the officer is looking at.
import ./rules/hours { Day, WeekMinute, week_minutes }
import ./rules/kerb { Distance }
import ./words

pub const slider_step = 15

pub var minute: WeekMinute = Day.monday.at(10 * 60)
pub var is_playing = false

// The pin is kept as text, since she can type its place as well as point at it.
pub var typed_place = ""
pub live place = words.read_distance(@typed_place)

pub fn type_place(typed: Str) { @typed_place = typed }

pub fn pin(chosen: Distance) { @typed_place = words.in_metres(chosen) }

pub fn go_to(chosen: WeekMinute) {
  @minute = chosen
  @is_playing = false
}

pub fn play_or_pause() { @is_playing = not @is_playing }

task play_the_week {
  run while @is_playing

  loop {
    await sleep(50ms)
    @minute = (@minute + slider_step) % week_minutes
  }
}
