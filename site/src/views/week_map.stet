// The whole comparison at once. Distance runs across, and the week runs down.
import ../cursor
import ../rules/hours { week_minutes }
import ../rules/kerb { Span }
import ../rules/street { StreetLength }
import ../rules/tolerance { Finding }
import ./mark { Enlarged, Mark, TimeLine, band_height, pin_within }
import ./scale { step_under }

pub view WeekMap(findings: [Finding], length: StreetLength) {
  // A pixel is over an hour, and a short difference is drawn larger than it is. So each box answers
  // for its own kerb and minutes.
  fn look_at(event: PointerEvent, span: Span, from: Int, to: Int) {
    event.stop_propagation()
    minute = step_under(event.y, event.height, from, to)
    cursor.go_to(max(from, minute - minute % cursor.slider_step))
    pin_within(event, span)
  }

  // The slider, the spot check and the list of differences do the same for a keyboard.
  <div class="week-map">
    for finding in findings key finding.section.span.from {
      Finding { section, verdict } = finding
      <Mark
        finding={finding}
        length={length}
        class="column {verdict.name}"
        role="presentation"
        on.click={look_at(event, section.span, 0, week_minutes)}
      >
        for period in section.periods.filter(it => it.value.differs()) key period.from {
          <Enlarged
            from={period.from}
            to={period.to}
            whole={week_minutes}
            least={band_height}
            class={if verdict == :differs { "mismatch" } else { "tolerated" }}
            role="presentation"
            on.click={look_at(event, section.span, period.from, period.to)}
          />
        }
      </Mark>
    }
    <TimeLine minute={cursor.minute}/>
  </div>
}
