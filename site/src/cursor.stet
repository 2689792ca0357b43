// The time of the week that the officer is looking at.
import ./rules/hours { Day, WeekMinute, week_minutes }

pub const slider_step = 15

pub var minute: WeekMinute = Day.monday.at(10 * 60)
pub var is_playing = false

pub fn go_to(chosen: WeekMinute) {
  @minute = chosen
  @is_playing = false
}

pub fn play_or_pause() { @is_playing = not @is_playing }

task play_the_week {
  run while @is_playing

  loop {
    await sleep(50ms)
    @minute = (@minute + slider_step) % week_minutes
  }
}
