// Steps that several page tests take.
import test_tabs { BrowserTab, css }
import ../rules/decisions { Remedy }

pub fn choose(tab: BrowserTab, number: Int, remedy: Remedy) {
  tab.click(css(".difference:nth-child({number}) .{remedy.name}"))
}
