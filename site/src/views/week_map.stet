// The whole comparison at once. Distance runs across, and the week runs down.
import ../cursor
import ../rules/hours { week_minutes }
import ../rules/kerb { Span }
import ../rules/street { StreetLength }
import ../rules/tolerance { Finding }
import ./mark { Mark, pin_within }
import ./scale { percent, step_under }

// A brief difference is drawn this many pixels high, about its middle and within the week.
const least_band = 4

pub view WeekMap(findings: [Finding], length: StreetLength) {
  // A pixel is over an hour, and a short difference is drawn larger than it is. So each box answers
  // for its own kerb and minutes.
  fn look_at(event: PointerEvent, span: Span, from: Int, to: Int) {
    event.stop_propagation()
    minute = step_under(event.y, event.height, from, to)
    cursor.go_to(max(from, minute - minute % cursor.slider_step))
    pin_within(event, span)
  }

  // The slider, the spot check and the list of differences do the same for a keyboard.
  <div class="week-map">
    for finding in findings key finding.section.span.from {
      Finding { section, verdict } = finding
      <Mark
        finding={finding}
        length={length}
        class="column {verdict.name}"
        role="presentation"
        on.click={look_at(event, section.span, 0, week_minutes)}
      >
        for period in section.periods key period.from {
          if period.value.differs() {
            from = percent(period.from, week_minutes)
            middle = percent(period.from + period.to, 2 * week_minutes)
            <i
              class={if verdict == :differs { "clash" } else { "tolerated" }}
              role="presentation"
              on.click={look_at(event, section.span, period.from, period.to)}
              style.top="clamp(0px, min({from}%, {middle}% - {least_band / 2}px), 100% - {least_band}px)"
              style.height="max({percent(period.size(), week_minutes)}%, {least_band}px)"
            ></i>
          }
        }
      </Mark>
    }
    <i class="time-line" style.top="{percent(cursor.minute, week_minutes)}%"></i>
  </div>
}
