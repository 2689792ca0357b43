// Resident spaces in the orders and on the street, before and after the decided work.
import ../cursor
import ../desk
import ../rules/bays { Bay, bays_of, resident_spaces_at, resident_supply }
import ../rules/effects { gain_if_as_ordered }
import ../rules/street { Source }
import ../words
import ./figure { Figure }

pub view Spaces() {
  <div class="stack">
    <div class="panel-heading">
      <p>
        "A space is a whole {words.distance(desk.street.car_length)} car in an unbroken bay that is kept for residents, "
        "alone or with others. An arrow shows the count once the decided work is done."
      </p>
    </div>
    <div class="card-grid">
      for source in Source.all { <SpacesIn source={source}/> }
    </div>
  </div>
}

view SpacesIn(source: Source) {
  live now = bays_of(desk.street, source)
  live after = desk.plan.bays(source)
  live supply_now = resident_supply(@now)
  live supply_after = resident_supply(@after)
  live unknown = desk.unsurveyed.sum(span => span.size())

  <section class="card stack spaces-{source.name}">
    <h2>"Resident spaces {source.whereabouts}"</h2>
    <dl class="figures">
      <Figure label="Spaces" now="{@supply_now.spaces}" after="{@supply_after.spaces}"/>
      <Figure
        label="Kept on {words.moment(cursor.minute)}"
        now="{resident_spaces_at(@now, cursor.minute)}"
        after="{resident_spaces_at(@after, cursor.minute)}"
      />
      <Figure
        label="Space-hours a week"
        now={words.space_hours(@supply_now.space_minutes)}
        after={words.space_hours(@supply_after.space_minutes)}
      />
    </dl>
    if source is :signs { <EndsAsOrdered/> }
    if source is :signs and @unknown > 0 {
      <p class="alert warning">
        "This leaves out {words.distance(@unknown)} that has not been surveyed."
      </p>
    }
    <BayList title="Bays now" all={@now}/>
    if @after != @now { <BayList title="Bays after the work" all={@after}/> }
  </section>
}

// A bay that measures a little short can lose a space, and has no card to say why.
view EndsAsOrdered() {
  live gain = gain_if_as_ordered(desk.street, desk.within_tolerance)

  if @gain != 0 {
    <p class="alert">"With the ends within tolerance as ordered: {words.spaces_gained(@gain)}."</p>
  }
}

view BayList(title: Str, all: [Bay]) {
  live kept = all.filter(bay => bay.resident_minutes() > 0)

  <div>
    <h3>{title}</h3>
    if @kept.is_empty() { <p class="muted">"No bay is kept for residents."</p> }
    <ul class="list">
      for bay in @kept key bay.span.from {
        spare = bay.span.size() - bay.cars * desk.street.car_length
        <li>
          <div>{words.span(bay.span)}</div>
          <span class="muted">" {words.distance(spare)} left over "</span>
          <b>{bay.cars.with_noun("car", "cars")}</b>
        </li>
      }
    </ul>
  </div>
}
