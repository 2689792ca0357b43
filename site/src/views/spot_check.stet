// Answers a complaint about one place at the slider's time.
import ../cursor
import ../rules/street { Reading, Street }
import ../rules/tolerance { Finding, Verdict, verdict_at }
import ../words

pub view SpotCheck(street: Street, findings: [Finding]) {
  <div class="spot-check">
    <label for="spot">"Check a complaint at"</label>
    <span class="input">
      <input
        id="spot"
        inputmode="decimal"
        autocomplete="off"
        value={cursor.typed_place}
        on.input={cursor.type_place(value)}
      />
      <span>"m"</span>
    </span>
    <p class="answer">
      if cursor.place is some(place) and place <= street.length {
        // The very end of the street belongs to the kerb that leads up to it.
        spot = min(place, street.length - 1)
        reading = street.reading_at(spot, cursor.minute)
        <Answer reading={reading} verdict={verdict_at(findings, spot, reading)}/>
      } else if cursor.typed_place.is_blank() {
        <span class="muted">
          "The chart is red where and when the signs differ. Click it to check that place and time, "
          "or drag along a kerb to add a stretch."
        </span>
      } else {
        <span class="danger">
          "Enter a distance from 0 to {words.distance(street.length)}, to the nearest 0.1 m."
        </span>
      }
    </p>
  </div>
}

table tone(verdict: Verdict) -> Literal {
  :agrees           => "success"
  :within_tolerance => "quiet"
  :differs          => "danger"
  :unsurveyed       => "warning"
}

view Answer(reading: Reading, verdict: Verdict) {
  <span class="badge {tone(verdict)}">{verdict.label}</span>
  " {words.moment(cursor.minute)}. Order: "
  <b>{words.access(reading.ordered)}</b>
  ". Signs: "
  <b>
    if reading.signed is some(signed) { {words.access(signed)} } else { "Unknown" }
  </b>
  "."
}
