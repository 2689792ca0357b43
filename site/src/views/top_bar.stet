import icons { Icon }
import widgets/dialog
import widgets/menus
import ../desk
import ../rules/standing { standing_of }
import ../rules/street { Street }
import ../words
import ./street_form { Purpose, StreetDialog }

pub view TopBar() {
  var asked: Purpose? = none

  <header class="top-bar screen-only">
    <span class="brand">
      <span class="parking-p" aria-hidden="true">"P"</span>"Signs Against Orders"
      <small class="muted wide-only">
        "Where and when a street’s signs differ from its parking orders"
      </small>
    </span>
    <div class="tools">
      <select aria-label="Street" value={desk.street.id} on.change={desk.open(value)}>
        for street in desk.streets { <StreetEntry street={street}/> }
      </select>
      <button aria-label="New street" on.click={@asked = :adding}>
        <Icon name={icons.plus}/><span class="wide-only">"New street"</span>
      </button>
      <button
        class="ghost icon"
        aria-label="Undo"
        data-tip="Undo"
        disabled={not desk.can_undo}
        on.click={desk.undo_change()}
      >
        <Icon name={icons.undo_2}/>
      </button>
      <button
        class="ghost icon"
        aria-label="Redo"
        data-tip="Redo"
        disabled={not desk.can_redo}
        on.click={desk.redo_change()}
      >
        <Icon name={icons.redo_2}/>
      </button>
      <menus.Menu class="ghost icon" aria-label="More">
        view label() { <Icon name={icons.ellipsis}/> }
        <menus.MenuItem on.click={@asked = :editing}>"Edit street details"</menus.MenuItem>
        <menus.MenuItem disabled={desk.streets.size == 1} on.click={confirm_delete()}>
          "Delete this street"
        </menus.MenuItem>
      </menus.Menu>
    </div>
  </header>
  if @asked is some(purpose) {
    <StreetDialog purpose={purpose} on.close={@asked = none}/>
  }
  <dialog.ConfirmDialog/>
}

// Each entry is a view of its own, so that a change to one street doesn't compare all the others.
view StreetEntry(street: Street) {
  // Another tab's save has every street read afresh. A live value that comes out equal doesn't
  // count as changed, so only a street that differs is compared again.
  live judged = street
  live ending = words.how_it_stands(standing_of(@judged))

  side = if street.side.is_empty() { "" } else { ", {street.side}" }

  <option value={street.id}>"{street.name}{side} — {@ending}"</option>
}

action confirm_delete() {
  skip if running

  id = desk.street.id
  is_sure = await dialog.confirm(
    "Delete {desk.street.name}?",
    detail: "Its orders, survey and decisions go with it.",
    accept: "Delete",
    is_destructive: true,
  )

  // If another tab deleted it meanwhile, a different street is open now.
  if is_sure and desk.street.id == id { desk.delete_street() }
}
