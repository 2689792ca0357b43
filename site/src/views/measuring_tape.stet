// Goes round a kerb. A click checks that place, and a drag starts a new stretch. The spot check and
// "Add a stretch" do the same for a keyboard.
import ../cursor
import ../desk
import ../forms/stretch_draft { StretchDraft }
import ../rules/kerb { Distance, Span, metre }
import ../rules/street { Source, Street }
import ../words
import ./scale { Along, point_under, step_under }
import ./stretch_form

const half_metre = metre / 2
const slack_pixels = 6.0

data Drag { start_x: F64, start: Distance, end: Distance }

fn Drag.span(self) -> Span? {
  if @start == @end { none } else { Span { from: min(@start, @end), to: max(@start, @end) } }
}

// The tape snaps to the ends of other stretches, so that a drag doesn't leave a sliver between two.
fn snapped_place(street: Street, event: PointerEvent) -> Distance {
  place = point_under(event.x, event.width, street.length)
  reach = point_under(slack_pixels, event.width, street.length)
  var ends: List<Distance> = [0, street.length]
  for stretch in street.orders + street.signs { ends.extend([stretch.span.from, stretch.span.to]) }
  ends.retain(end => (end - place).abs() <= reach)
  ends.min_by(end => (end - place).abs())
    else min((place + half_metre / 2) / half_metre * half_metre, street.length)
}

pub view MeasuringTape(source: Source, children: view()) {
  var drag: Drag? = none

  fn begin(event: PointerEvent) {
    if event.button != 0 { return }
    place = snapped_place(desk.street, event)
    @drag = Drag { start_x: event.x, start: place, end: place }
  }

  fn extend(event: PointerEvent) {
    held = @drag else return
    is_click = (event.x - held.start_x).abs() < slack_pixels
    @drag = Drag {
      ..held,
      end: if is_click { held.start } else { snapped_place(desk.street, event) },
    }
  }

  fn finish(event: PointerEvent) {
    held = @drag.take() else return
    if held.span() is some(span) {
      stretch_form.open(StretchDraft.along(desk.street, source, span))
    } else {
      cursor.pin(step_under(event.x, event.width, 0, desk.street.length))
    }
  }

  task cancel_on_escape {
    run while @drag is not none

    await Window.wait_for_key("Escape")
    @drag = none
  }

  <div
    class="tape tape-{source.name}"
    role="presentation"
    on.pointerdown={begin(event)}
    on.pointermove={extend(event)}
    on.pointerup={finish(event)}
    on.pointercancel={@drag = none}
  >
    children()
    if @drag is some(held) and held.span() is some(span) {
      <Along span={span} length={desk.street.length} class="measured">
        <b>{words.span(span)}</b>
      </Along>
    }
  </div>
}
