// What the page tests do and read, in a player's terms.
import test_tabs { BrowserTab, css }

// The bricks waiting, held, airborne, laid and dropped.
pub fn counts(tab: BrowserTab) -> List<Int> {
  tab.texts(css(".tally .number")).map(text => text.to_int() else panic("a count isn't a number"))
}
