// A finding's box in the verdict strip or the chart. One that would be too small to see is drawn
// larger than its kerb, so it may overlap its neighbours.
import ../cursor
import ../rules/kerb { Span }
import ../rules/street { StreetLength }
import ../rules/tolerance { Finding, Verdict }
import ./scale { least_width, percent, step_under }

table least_pixels(verdict: Verdict) -> Int {
  :agrees                 => 0
  :within_tolerance       => 2
  :differs or :unsurveyed => 6
}

// The higher layer is drawn on top. A difference with room to spare lets a gap beside it show.
table layer(verdict: Verdict, has_room: Bool) -> Int {
  :agrees           | _     => 0
  :within_tolerance | _     => 1
  :differs          | true  => 2
  :unsurveyed       | _     => 3
  :differs          | false => 4
}

// In any window, a box this wide still shows once a gap has overlapped each end.
const roomy_pixels = 14

// The box grows about its middle, and stays within the street. Whatever is painted for it has to
// take its z-index from --layer.
pub view Mark(finding: Finding, length: StreetLength, children: view(), ...div) {
  span = finding.section.span
  least = least_pixels(finding.verdict)
  (from, middle) = (percent(span.from, length), percent(span.from + span.to, 2 * length))
  has_room = span.size() * least_width(length) >= roomy_pixels * length

  <div
    style.position="absolute"
    style.left="clamp(0px, min({from}%, {middle}% - {least / 2}px), 100% - {least}px)"
    style.width="max({percent(span.size(), length)}%, {least}px)"
    style.--layer={layer(finding.verdict, has_room)}
    ...
  >
    children()
  </div>
}

// A click on a mark checks the mark's own kerb, however much larger it's drawn.
pub fn pin_within(event: PointerEvent, span: Span) {
  cursor.pin(step_under(event.x, event.width, span.from, span.to))
}
