import icons { Icon }
import widgets/dialog
import widgets/menus
import ../desk
import ./street_form { Purpose, StreetDialog }

pub view TopBar() {
  var asked: Purpose? = none

  <header class="top-bar screen-only">
    <span class="brand">
      <span class="parking-p" aria-hidden="true">"P"</span>"Signs Against Orders"
      <small class="muted wide-only">
        "Where and when a street’s signs differ from its parking orders"
      </small>
    </span>
    <div class="tools">
      <select aria-label="Street" value={desk.street.id} on.change={desk.open(value)}>
        for street in desk.streets {
          <option value={street.id}>
            if street.side.is_empty() { "{street.name}" } else { "{street.name}, {street.side}" }
          </option>
        }
      </select>
      <button aria-label="New street" on.click={@asked = :adding}>
        <Icon name={icons.plus}/><span class="wide-only">"New street"</span>
      </button>
      <button
        class="ghost icon"
        aria-label="Undo"
        data-tip="Undo"
        disabled={not desk.can_undo}
        on.click={desk.undo_change()}
      >
        <Icon name={icons.undo_2}/>
      </button>
      <button
        class="ghost icon"
        aria-label="Redo"
        data-tip="Redo"
        disabled={not desk.can_redo}
        on.click={desk.redo_change()}
      >
        <Icon name={icons.redo_2}/>
      </button>
      <menus.Menu class="ghost icon" aria-label="More">
        view label() { <Icon name={icons.ellipsis}/> }
        <menus.MenuItem on.click={@asked = :editing}>"Edit street details"</menus.MenuItem>
        <menus.MenuItem disabled={desk.streets.size == 1} on.click={confirm_delete()}>
          "Delete this street"
        </menus.MenuItem>
      </menus.Menu>
    </div>
  </header>
  if @asked is some(purpose) {
    <StreetDialog purpose={purpose} on.close={@asked = none}/>
  }
  <dialog.ConfirmDialog/>
}

action confirm_delete() {
  skip if running

  id = desk.street.id
  is_sure = await dialog.confirm(
    "Delete {desk.street.name}?",
    detail: "Its orders, survey and decisions go with it.",
    accept: "Delete",
    is_destructive: true,
  )

  // If another tab deleted it meanwhile, a different street is open now.
  if is_sure and desk.street.id == id { desk.delete_street() }
}
