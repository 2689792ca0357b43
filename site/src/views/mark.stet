// How the drawing keeps small things visible. A box that would be too small to see is drawn larger
// than it is, so it may overlap its neighbours, and the pin and the time line leave room for it.
import ../cursor
import ../rules/hours { WeekMinute, week_minutes }
import ../rules/kerb { Distance, Span }
import ../rules/street { StreetLength }
import ../rules/tolerance { Finding, Verdict }
import ./scale { least_width, percent, step_under }

// The least sizes, in pixels. --gap-mark in style.css hatches half of a mark's width at each end.
const mark_width = 6
const sliver_width = 2
pub const band_height = 4
pub const slider_mark_width = 2

// In any window, a box this wide still shows once a gap has overlapped each end.
const roomy_width = 2 * mark_width + 2

// The pin and the time line are each two rails, with room for the smallest mark between them. A
// rail is too thin to cover one. The time line also has a clear pixel on each side of a band.
const pin_rail = 1
const pin_width = mark_width + 2 * pin_rail
const time_rail = 2
const time_line_height = band_height + 2 * (1 + time_rail)

table least_pixels(verdict: Verdict) -> Int {
  :agrees                 => 0
  :within_tolerance       => sliver_width
  :differs or :unsurveyed => mark_width
}

// Each is drawn over those before it. A difference with room to spare lets a gap beside it show.
type Layer = agreeing | sliver | roomy_difference | gap | short_difference | time_line

table layer(verdict: Verdict, has_room: Bool) -> Layer {
  :agrees           | _     => :agreeing
  :within_tolerance | _     => :sliver
  :differs          | true  => :roomy_difference
  :differs          | false => :short_difference
  :unsurveyed       | _     => :gap
}

pub type Growth = about_middle | from_start

// A box for part of a line that's `whole` long. It grows to `least` pixels, and stays within the
// line, which runs the way that the box's text would. Passing the sizes on in CSS variables instead
// makes a long street slower to open.
pub view Enlarged(
  from: Int,
  to: Int,
  whole: Int,
  least: Int,
  growth: Growth = :about_middle,
  children: view(),
  ...div,
) {
  (start, middle) = (percent(from, whole), percent(from + to, 2 * whole))
  lead = if growth is :about_middle { least / 2 } else { 0 }

  <div
    style.position="absolute"
    style.inset-inline-start="clamp(0px, min({start}%, {middle}% - {lead}px), 100% - {least}px)"
    style.inline-size="max({percent(to - from, whole)}%, {least}px)"
    ...
  >
    children()
  </div>
}

// A finding's box in the verdict strip or the chart. Whatever is painted for it has to take its
// z-index from --layer.
pub view Mark(finding: Finding, length: StreetLength, children: view(), ...div) {
  span = finding.section.span
  has_room = span.size() * least_width(length) >= roomy_width * length

  <Enlarged
    from={span.from}
    to={span.to}
    whole={length}
    least={least_pixels(finding.verdict)}
    style.--layer={Int(layer(finding.verdict, has_room))}
    ...
  >
    children()
  </Enlarged>
}

pub view Pin(place: Distance, length: StreetLength) {
  <i
    id="pin"
    class="pin"
    style.left="{percent(place, length)}%"
    style.--size="{pin_width}px"
    style.--rail="{pin_rail}px"
  ></i>
}

pub view TimeLine(minute: WeekMinute) {
  <i
    class="time-line"
    style.top="{percent(minute, week_minutes)}%"
    style.--size="{time_line_height}px"
    style.--rail="{time_rail}px"
    style.z-index={Int(Layer.time_line)}
  ></i>
}

// A click on a mark checks the mark's own kerb, however much larger it's drawn.
pub fn pin_within(event: PointerEvent, span: Span) {
  cursor.pin(step_under(event.x, event.width, span.from, span.to))
}
