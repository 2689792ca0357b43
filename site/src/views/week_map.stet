// The whole comparison at once. Distance runs across, and the week runs down.
import ../cursor
import ../rules/hours { week_minutes }
import ../rules/kerb { Span }
import ../rules/street { StreetLength }
import ../rules/tolerance { Finding }
import ./scale { Along, percent, step_under }

pub view WeekMap(findings: [Finding], length: StreetLength) {
  // A pixel is over an hour, and a short difference is drawn larger than it is. So each box answers
  // for its own kerb and minutes.
  fn look_at(event: PointerEvent, span: Span, from: Int, to: Int) {
    event.stop_propagation()
    minute = step_under(event.y, event.height, from, to)
    cursor.go_to(max(from, minute - minute % cursor.slider_step))
    cursor.pin(step_under(event.x, event.width, span.from, span.to))
  }

  // The slider, the spot check and the list of differences do the same for a keyboard.
  <div class="week-map">
    for finding in findings key finding.section.span.from {
      Finding { section, verdict } = finding
      <Along
        span={section.span}
        length={length}
        class="column {verdict.name}"
        role="presentation"
        on.click={look_at(event, section.span, 0, week_minutes)}
      >
        for period in section.periods key period.from {
          if period.value.differs() {
            <i
              class={if verdict == :differs { "clash" } else { "tolerated" }}
              role="presentation"
              on.click={look_at(event, section.span, period.from, period.to)}
              style.top="{percent(period.from, week_minutes)}%"
              style.height="{percent(period.size(), week_minutes)}%"
            ></i>
          }
        }
      </Along>
    }
    <i class="time-line" style.top="{percent(cursor.minute, week_minutes)}%"></i>
  </div>
}
