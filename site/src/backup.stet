// Takes the streets out of the browser as a file, and brings them back.
import browser
import json
import widgets/toasts
import ./desk
import ./rules/casebook { Casebook }

pub fn download() {
  Files.download(File([json.encode(Casebook { streets: desk.streets })], "parking-streets.json"))
}

pub action load(file: File) {
  queue if running

  text = (await Files.read_text(file)) else ""
  found = json.try_decode<Casebook>(text) else {
    toasts.show("That file isn’t a backup from this page, so nothing was changed.", kind: :error)
    return
  }

  match desk.adopt(found.streets) {
    0 => toasts.show("Every street in that backup is here already.")
    count => toasts.show("Added {count.with_noun("street", "streets")}.", kind: :success)
  }
}
