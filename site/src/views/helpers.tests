// Steps that several page tests take.
import json
import test_tabs { BrowserTab, css, open_tab }
import ../forms/stretch_draft { Kind }
import ../rules/casebook { Casebook }
import ../rules/decisions { Remedy }
import ../rules/street { Street }

// A backup and the browser's storage hold the same text.
pub fn backup_of(streets: List<Street>) -> Text { json.encode(Casebook { streets }) }

pub fn streets_in(backup: Str) -> List<Street> { json.decode<Casebook>(backup).streets }

pub fn stored_streets(tab: BrowserTab) -> List<Street> {
  streets_in(tab.stored(:unsent, "casebook") else panic("nothing is saved"))
}

pub fn open_with_saved(streets: List<Street>) -> BrowserTab {
  tab = open_tab("/")
  tab.store(:unsent, "casebook", backup_of(streets))
  tab.reload()
  tab
}

pub fn choose(tab: BrowserTab, number: Int, remedy: Remedy) {
  tab.click(css(".difference:nth-child({number}) .{remedy.name}"))
}

pub fn chosen_remedies(tab: BrowserTab) -> List<Text> {
  tab.texts(css(".remedy[aria-pressed=true] b"))
}

pub fn cards(tab: BrowserTab) -> List<Text> { tab.texts(css(".difference h2")) }

pub fn open_panel(tab: BrowserTab, name: Str) { tab.click(css(".panel-name", text: name)) }

pub fn verdicts(tab: BrowserTab) -> List<Text> {
  List.filled_by(
    tab.count(css(".verdict")),
    index => tab.attribute(css(".verdict:nth-child({index + 1})"), "aria-label") else "",
  )
}

pub fn add_street(tab: BrowserTab, name: Str, metres: Str) {
  tab.click("New street")
  tab.type("Name", name)
  tab.type("Length of kerb (m)", metres)
  tab.click("Save")
}

pub fn pick_from_menu(tab: BrowserTab, item: Str) {
  tab.click("More")
  tab.click(item)
}

pub fn set_tolerance(tab: BrowserTab, metres: Str) {
  pick_from_menu(tab, "Edit street details")
  tab.type("Measuring tolerance (m)", metres)
  tab.click("Save")
}

pub fn open_backup(tab: BrowserTab, text: Str) {
  tab.add_file("backup.json", "application/json", text.bytes)
  tab.type(css("input[type=file]"), "backup.json")
}

pub fn begin_stretch(tab: BrowserTab, panel: Str, kind: Kind, from: Str, to: Str) {
  open_panel(tab, panel)
  tab.click("Add a stretch")
  tab.type("From (m)", from)
  tab.type("To (m)", to)
  tab.type("What is here", kind.name)
}

// Presses Save, and returns why that was refused. Only a refusal keeps the form open.
pub fn save(tab: BrowserTab) -> Text? {
  tab.click("Save")
  refusal = tab.texts(css("form [role=alert]")).first()
  expect tab.is_visible("Save") == (refusal is not none)
  refusal
}

// The list of streets at the top.
pub fn entries(tab: BrowserTab) -> List<Text> { tab.texts(css(".tools option")) }
