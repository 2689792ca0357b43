import icons { Icon }
import ../cursor
import ../rules/hours { Day, WeekMinute, clock_of, day_of, week_minutes }
import ../rules/tolerance { Finding }
import ../words
import ./clock_field { ClockField }
import ./mark { Enlarged, slider_mark_width }

// The slider's track is marked wherever any of the kerb differs, beyond the tolerance.
pub view TimeSlider(findings: [Finding]) {
  live day = day_of(cursor.minute)
  live clock = clock_of(cursor.minute)
  live marks = Set.of(
    findings
      .filter(finding => finding.verdict == :differs)
      .flat_map(finding => finding.section.periods.filter(it => it.value.differs()))
      .map(it => (it.from, it.to))
  )

  <div class="time">
    <div class="now">
      <button
        class="icon primary"
        aria-label={if cursor.is_playing { "Pause" } else { "Play the week" }}
        on.click={cursor.play_or_pause()}
      >
        <Icon name={if cursor.is_playing { icons.pause } else { icons.play }}/>
      </button>
      <select aria-label="Day" value={@day} on.change={cursor.go_to(value.at(@clock))}>
        for choice in Day.all { <option value={choice.name}>{choice.long}</option> }
      </select>
      <ClockField aria-label="Time" clock={@clock} on.set={cursor.go_to(@day.at(value))}/>
    </div>
    <div class="slider">
      <div class="week" aria-hidden="true">
        for each_day in Day.all {
          <span class.today={each_day == @day}>{each_day.short}</span>
        }
        for (from, to) in @marks key (from, to) {
          <Enlarged
            from={from}
            to={to}
            whole={week_minutes}
            least={slider_mark_width}
            growth={:from_start}
            class="mark"
          />
        }
      </div>
      <input
        type="range"
        id="time-of-week"
        aria-label="Time of week"
        aria-valuetext={words.moment(cursor.minute)}
        min="0"
        max={week_minutes - cursor.slider_step}
        step={cursor.slider_step}
        value={cursor.minute}
        on.input={cursor.go_to(value)}
      />
    </div>
  </div>
}
