// Takes the streets out of the browser as a file, and brings them back.
import browser
import json
import widgets/toasts
import ./desk
import ./rules/casebook { Casebook }
import ./rules/flaws { flaw_in }
import ./rules/street { Street }

pub fn download() {
  Files.download(File([json.encode(desk.newest_casebook())], "parking-streets.json"))
}

pub action load(file: File) {
  queue if running

  text = (await Files.read_text(file)) else ""
  found = json.try_decode<Casebook>(text) else {
    toasts.show("That file isn’t a backup from this page, so nothing was changed.", kind: :error)
    return
  }

  refusals = found.streets.filter_map(refusal_of)
  if not refusals.is_empty() { toasts.show(refusals.join(" "), kind: :error) }

  count = desk.adopt(found.streets) else return
  if count > 0 {
    toasts.show("Added {count.with_noun("street", "streets")}.", kind: :success)
  } else if refusals.is_empty() {
    toasts.show("Every street in that backup is here already.")
  }
}

fn refusal_of(street: Street) -> Text? {
  flaw = try flaw_in(street)
  name = if flaw is :no_name { "A street" } else { street.name }
  "{name} was left out, since {flaw.description}."
}
