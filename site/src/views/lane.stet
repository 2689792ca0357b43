// One kerb seen from above, at the slider's time.
import ../cursor
import ../rules/bays { Bay, bays_of }
import ../rules/comparison { unsurveyed }
import ../rules/restriction { Access }
import ../rules/street { Source, Street }
import ../words
import ./scale { Along, percent }

pub view Lane(street: Street, source: Source) {
  live bays = bays_of(street, source)
  live gaps = if source is :signs { unsurveyed(street) } else { [] }

  <div class="lane lane-{source.name}" role="list" aria-label="{source.label} along the kerb">
    for bay in @bays key bay.span.from { <PaintedBay bay={bay} street={street}/> }
    for span in @gaps key span.from {
      <Along
        span={span}
        length={street.length}
        class="unknown"
        role="listitem"
        aria-label="{words.span(span)}: Not surveyed"
      >
        <span>"Not surveyed"</span>
      </Along>
    }
  </div>
}

fn paint(access: Access) -> Literal {
  match access {
    :anyone => "resting"
    :only([]) => "yellow-line"
    :only([:residents]) => "residents"
    :only(_) => if access.is_kept_for(:residents) { "shared" } else { "others" }
  }
}

view PaintedBay(bay: Bay, street: Street) {
  live access = bay.access_at(cursor.minute)
  live description = "{words.span(bay.span)}: {words.access(@access)}"

  <Along
    span={bay.span}
    length={street.length}
    class="bay {paint(@access)}"
    class.all-week={bay.timetable.size == 1}
    role="listitem"
    aria-label={@description}
    data-tip={@description}
  >
    <div class="cars">
      if @access is :only([_, ..]) {
        for number in 0..bay.cars key number {
          <Car width={percent(street.car_length, bay.span.size())}/>
        }
      }
    </div>
    <span>{words.access(@access)}</span>
  </Along>
}

view Car(width: F64) {
  <svg class="car" viewBox="0 0 50 22" style.width="{width}%" aria-hidden="true">
    <path d="M30 0h3v22h-3z" fill="currentColor"/>
    <rect x="3" y="2" width="44" height="18" rx="6" fill="currentColor"/>
    <path d="M29 5l6-1q3 7 0 14l-6-1zM14 5l-5-.5q-2 6.5 0 13l5-.5z" fill="#1c222b" opacity="0.75"/>
  </svg>
}
