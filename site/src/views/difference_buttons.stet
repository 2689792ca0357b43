// The buttons that a difference has, on its card or in the list of those within tolerance.
import icons { Icon }
import ../cursor
import ../desk
import ../rules/comparison { Section }
import ../rules/decisions { Remedy, remedy_for }
import ../rules/mismatches { mismatches_in }
import ../words

pub view ShowButton(difference: Section, label: Str) {
  action show_on_kerb() {
    restart if running

    cursor.go_to(mismatches_in(difference)[0].spells[0].start)
    cursor.pin((difference.span.from + difference.span.to) / 2)
    Window.scroll_into_view("board")

    // On a long street or a narrow screen, the pin may be off to one side.
    await next_draw()
    Window.scroll_into_view("pin")
  }

  <button class="ghost small" aria-label={label} on.click={show_on_kerb()}>
    <Icon name={icons.map_pin}/>"Show"
  </button>
}

// A second press takes the decision back.
pub view RemedyButton(difference: Section, remedy: Remedy) {
  live is_chosen = remedy_for(desk.street, difference) == remedy
  live effect = desk.plan.effect_of(desk.street, difference.span, remedy)

  <button
    class="remedy {remedy.name}"
    aria-pressed={@is_chosen}
    on.click={desk.decide(difference, if @is_chosen { none } else { remedy })}
  >
    <b>
      <Icon name={if @is_chosen { icons.circle_check } else { icons.circle }}/>{remedy.label}
    </b>
    <small>"{words.effect(@effect)} {remedy.changes.whereabouts}"</small>
  </button>
}
