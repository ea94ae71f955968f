import test_tabs { BrowserTab, css }

pub fn bars_shown(tab: BrowserTab) -> List<Text> { tab.texts(css(".bar-card h3")) }

pub fn count_beside(tab: BrowserTab, facet: Str) -> Int {
  counts = tab.texts(css("[aria-label=\"{facet}\"] ~ .count"))
  counts[0].to_int() else panic("a count is a number")
}
