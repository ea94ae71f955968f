import test_tabs { BrowserTab }
import ./helpers { notices, open_with }

with test_tabs

// By the studio's slips alone, Canary and Harbor Cobalt sit quietly.
const crack = `{"first":"canary","second":"cobalt","day":"2026-06-05","cracked":true}`
const unknown_bar = `{"first":"canary","second":"unobtainium","day":"2026-06-05"}`
const crack_warning = "Canary and Harbor Cobalt cracked in testing."

fn listing(entries: [Str]) -> Text { "\{\"slips\":[{entries.join(",")}]}" }

fn open_with_saved(text: Str) -> BrowserTab {
  tab = open_with(["Canary", "Harbor Cobalt"])
  tab.store(:unsent, "slips", text)
  tab.reload()
  tab
}

test "a saved slip that can't be read doesn't take her other slips with it" {
  expect notices(open_with_saved(listing([crack, unknown_bar]))) == [crack_warning]
}

test "filing a slip keeps both those that can be read and those that can't" {
  tab = open_with_saved(listing([unknown_bar, crack]))
  tab.click("Pin Primrose")
  tab.click("Record a test of layers 1 and 3")
  tab.click("File the slip")
  tab.reload()
  expect notices(tab)
    == [crack_warning, "Harbor Cobalt and Primrose have never been tried together."]
  expect SavedSlips.from_text(tab.stored(:unsent, "slips") else "").unreadable == [unknown_bar]
}
