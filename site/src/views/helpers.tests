// Steps that several page tests take.
import test_tabs { BrowserTab, css }
import ../rules/decisions { Remedy }

pub fn choose(tab: BrowserTab, number: Int, remedy: Remedy) {
  tab.click(css(".difference:nth-child({number}) .{remedy.name}"))
}

pub fn open_panel(tab: BrowserTab, name: Str) { tab.click(css(".panel-name", text: name)) }

pub fn verdicts(tab: BrowserTab) -> List<Text> {
  List.filled_by(
    tab.count(css(".verdict")),
    index => tab.attribute(css(".verdict:nth-child({index + 1})"), "aria-label") else "",
  )
}

pub fn add_street(tab: BrowserTab, name: Str, metres: Str) {
  tab.click("New street")
  tab.type("Name", name)
  tab.type("Length of kerb (m)", metres)
  tab.click("Save")
}

pub fn pick_from_menu(tab: BrowserTab, item: Str) {
  tab.click("More")
  tab.click(item)
}

pub fn open_backup(tab: BrowserTab, text: Str) {
  tab.add_file("backup.json", "application/json", text.bytes)
  tab.type(css("input[type=file]"), "backup.json")
}
