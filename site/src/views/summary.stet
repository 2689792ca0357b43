// The street's nameplate, and its main figures.
import ../desk
import ../rules/bays { resident_supply }
import ../rules/effects { supply_in }
import ../rules/street { Source }
import ../rules/tolerance { Verdict }
import ../words
import ./figure { Figure }

pub view Summary() {
  <div class="summary">
    <hgroup class="nameplate">
      <h1>{desk.street.name}</h1>
      <p>{desk.street.side}</p>
    </hgroup>
    <dl class="figures lengths">
      for verdict in Verdict.all {
        if verdict is :within_tolerance and desk.street.tolerance == 0 { continue }
        length = desk.findings.filter(it => it.verdict == verdict).sum(it => it.section.span.size())
        <div class={verdict.name}><dt>{verdict.label}</dt><dd>{words.distance(length)}</dd></div>
      }
    </dl>
    <dl class="figures totals">
      for source in Source.all {
        is_partial = source is :signs and not desk.unsurveyed.is_empty()
        <Figure
          label="Resident spaces {if is_partial { "surveyed so far" } else { source.whereabouts }}"
          now="{supply_in(desk.street, source).spaces}"
          after="{resident_supply(desk.plan.bays(source)).spaces}"
        />
      }
    </dl>
  </div>
}
