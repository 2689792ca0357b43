// The two kerbs under the slider, with the verdict on each section between them.
import ../cursor
import ../desk
import ../rules/hours { Day }
import ../rules/street { StreetLength }
import ../rules/tolerance { Finding, findings_on }
import ../words
import ./lane { Lane }
import ./mark { Mark, Pin, pin_within }
import ./measuring_tape { MeasuringTape }
import ./scale { least_width, percent, ruler_step }
import ./spot_check { SpotCheck }
import ./time_slider { TimeSlider }
import ./week_map { WeekMap }

pub view Board() {
  var wants_preview = false
  live has_work = not desk.street.decisions.is_empty()
  live is_preview = @wants_preview and @has_work
  live street = if @is_preview { desk.plan.street } else { desk.street }
  live findings = if @is_preview { findings_on(desk.plan.street) } else { desk.findings }

  // Otherwise her next decision would bring the preview back unasked.
  task end_preview {
    restart on @has_work, desk.street.id

    @wants_preview = false
  }

  <section id="board" class="card board screen-only" aria-label="The two kerbs">
    <TimeSlider findings={@findings}/>
    <div class="scroller">
      <div class="drawing" style.min-width="{least_width(@street.length)}px">
        <b>"Metres"</b>
        <Ruler length={@street.length}/>
        <b class="source">"Orders"</b>
        <MeasuringTape source={:orders}><Lane street={@street} source={:orders}/></MeasuringTape>
        <b>"Verdict"</b>
        <Verdicts findings={@findings} length={@street.length}/>
        <b class="source">"Signs"</b>
        <MeasuringTape source={:signs}><Lane street={@street} source={:signs}/></MeasuringTape>
        <b class="days" aria-hidden="true">
          for day in Day.all { <span>{day.short}</span> }
        </b>
        <WeekMap findings={@findings} length={@street.length}/>
        if cursor.place is some(place) and place <= @street.length {
          <div class="overlay">
            <Pin place={place} length={@street.length}/>
          </div>
        }
      </div>
    </div>
    <div class="under">
      <SpotCheck street={@street} findings={@findings}/>
      if @has_work {
        <label>
          <input type="checkbox" role="switch" checked={edit @wants_preview}/>"Show after the work"
        </label>
      }
    </div>
    if @is_preview {
      <p class="alert primary">"This is the street as it will be once the decided work is done."</p>
    }
  </section>
}

view Ruler(length: StreetLength) {
  <div class="ruler" aria-hidden="true">
    for place in 0..length by ruler_step(length) {
      <span style.left="{percent(place, length)}%">{words.in_metres(place)}</span>
    }
  </div>
}

view Verdicts(findings: [Finding], length: StreetLength) {
  <div class="verdicts" role="list" aria-label="Verdicts">
    for finding in findings key finding.section.span.from {
      Finding { section, verdict } = finding
      is_now = verdict == :differs and section.differs_at(cursor.minute)
      when = if verdict != :differs { "" } else if is_now { " now" } else { " at other times" }
      description = "{words.span(section.span)}: {verdict.label}{when}"
      <Mark
        finding={finding}
        length={length}
        class="verdict {verdict.name}"
        class.now={is_now}
        role="listitem"
        aria-label={description}
        data-tip={description}
      >
        if verdict == :differs and desk.cards.find(section) is some(index) {
          <strong>"{index + 1}"</strong>
        }
        <span>"{verdict.label}{when}"</span>
        // The spot check does the same for a keyboard.
        <i role="presentation" on.click={pin_within(event, section.span)}></i>
      </Mark>
    }
  </div>
}
