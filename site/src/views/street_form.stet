import widgets/dialog
import ../desk
import ../forms/street_draft { StreetDraft }

pub table Purpose | title: Str {
  adding          | "New street"
  editing         | "Street details"
}

pub view StreetDialog(purpose: Purpose, on.close) {
  var draft = if purpose is :editing { StreetDraft.editing(desk.street) } else { StreetDraft {} }
  var mistake = ""

  fn submit() {
    base = if purpose is :editing { desk.street } else { desk.blank_street() }
    street = @draft.apply_to(base) catch found {
      @mistake = found.message
      return
    }

    if desk.save(street) { on.close() }
  }

  <dialog.AlertDialog aria-label={purpose.title} on.close={on.close()}>
    <form on.submit={submit()} on.input={@mistake = ""}>
      <h2>{purpose.title}</h2>
      <label>"Name" <input autofocus value={edit @draft.name}/></label>
      <label>
        "Postcode and side" <input placeholder="SE15, west side" value={edit @draft.side}/>
      </label>
      <div class="field-row">
        <label>"Length of kerb (m)" <input inputmode="decimal" value={edit @draft.length}/></label>
        <label>
          "Space for one car (m)" <input inputmode="decimal" value={edit @draft.car_length}/>
        </label>
        <label>
          "Measuring tolerance (m)" <input inputmode="decimal" value={edit @draft.tolerance}/>
        </label>
      </div>
      if not @mistake.is_empty() { <p class="alert danger" role="alert">{@mistake}</p> }
      <footer>
        <button type="button" on.click={on.close()}>"Cancel"</button>
        <button class="primary">"Save"</button>
      </footer>
    </form>
  </dialog.AlertDialog>
}
