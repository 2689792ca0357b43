import json
import test_tabs { BrowserTab, css, open_tab }
import ./views/helpers { choose }

with test_tabs

const well_walk = Street { id: 2, name: "Well Walk", length: 400 }

fn stored_streets(tab: BrowserTab) -> List<Street> {
  json.decode<Casebook>(tab.stored(:unsent, "casebook") else panic("nothing is saved")).streets
}

// A tab that's frozen, or that she has left and come Back to, misses another tab's save like this.
fn save_unheard(tab: BrowserTab, streets: List<Street>) {
  tab.store(:unsent, "casebook", json.encode(Casebook { streets }), is_heard: false)
}

test "Undo in a tab that has been asleep keeps a street that was added meanwhile" {
  tab = open_tab("/")
  choose(tab, 1, :change_sign)
  save_unheard(tab, stored_streets(tab) + [well_walk])
  tab.click("Undo")
  expect stored_streets(tab).has(well_walk) and tab.count(css(".tools option")) == 2
}
