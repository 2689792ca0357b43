// Where things go in the drawings.
import ../rules/kerb { Span, metre }
import ../rules/street { StreetLength }

pub fn percent(part: Int, whole: Int) -> F64 { F64(part * 100_000 / whole) / 1000.0 }

// A long street scrolls sideways, so that its cars stay large enough to see. This is in pixels.
pub fn least_width(length: StreetLength) -> Int { max(720, length / 2) }

// The point nearest the pointer, on a line from 0 to `last` that's drawn `pixels` long.
pub fn point_under(offset: F64, pixels: F64, last: Size) -> Size {
  (offset / pixels * F64(last)).round().to_int_clamped(0, last)
}

// The step that's under the pointer, where those from `from` to just short of `to` are drawn
// `pixels` long.
pub fn step_under(offset: F64, pixels: F64, from: Int, to: Int) -> Int {
  require from < to
  claim from <= result < to

  from + (offset / pixels * F64(to - from)).floor().to_int_clamped(0, to - from - 1)
}

// The distance between a ruler's labels.
pub fn ruler_step(length: StreetLength) -> Int {
  if length <= 15 * metre { metre } else if length <= 60 * metre { 5 * metre } else { 10 * metre }
}

// A box that lies along a span of the street.
pub view Along(span: Span, length: StreetLength, children: view(), ...div) {
  <div
    style.position="absolute"
    style.left="{percent(span.from, length)}%"
    style.width="{percent(span.size(), length)}%"
    ...
  >
    children()
  </div>
}
