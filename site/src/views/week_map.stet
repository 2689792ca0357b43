// The whole comparison at once. Distance runs across, and the week runs down.
import ../cursor
import ../rules/comparison { Section }
import ../rules/hours { week_minutes }
import ../rules/street { StreetLength }
import ./scale { Along, percent, point_under }

pub view WeekMap(sections: [Section], length: StreetLength) {
  fn look_at(event: PointerEvent) {
    minute = point_under(event.y, event.height, week_minutes - 1)
    cursor.go_to(minute - minute % cursor.slider_step)
    cursor.pin(point_under(event.x, event.width, length))
  }

  // The slider, the spot check and the list of differences do the same for a keyboard.
  <div class="week-map" role="presentation" on.click={look_at(event)}>
    for section in sections key section.span.from {
      <Along span={section.span} length={length} class="column {section.verdict().name}">
        for period in section.periods key period.from {
          if period.value.differs() {
            <i
              class="clash"
              style.top="{percent(period.from, week_minutes)}%"
              style.height="{percent(period.size(), week_minutes)}%"
            ></i>
          }
        }
      </Along>
    }
    <i class="time-line" style.top="{percent(cursor.minute, week_minutes)}%"></i>
  </div>
}
