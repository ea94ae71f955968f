import test_tabs { BrowserTab, TabStorageArea, css, open_tab }
import ./helpers { alerts, click_each, file_slip, layers_shown, notices, open_with }

with test_tabs

// The clicks that make each kind of change to what's saved.
const changes: List<List<Str>> = [
  ["Pin Lapis"],
  ["Start over"],
  [
    "Record a test of layers 1 and 2",
    "Did they move alike? No",
    "Did they darken where they touched? No",
    "Did it crack? Yes",
    "File the slip",
  ],
  ["Show what was saved", "Throw away unreadable entry 1"],
  ["Show what was saved", "Throw away unreadable entry 2"],
  ["Show the wall that was saved", "Throw away the unreadable wall"],
]

const damaged_wall = `{"layers":["canary","moonlight","del`

fn open_with_damage() -> BrowserTab {
  tab = open_tab("/")
  tab.store(:local, "wall", damaged_wall)
  tab.store(:unsent, "slips.unread", "7")
  tab.store(:unsent, "slips", "8")
  tab.reload()
  tab
}

fn her_work(tab: BrowserTab) -> List<Text> {
  layers_shown(tab) + notices(tab) + tab.texts(css(".unreadable strong"))
}

test "a change that couldn't be saved is either saved later, or lost only once she's been asked" {
  clicks = changes[each(0..changes.size)]
  stays_full = each(true, false)
  tab = open_with_damage()
  tab.set_storage_full(true)
  click_each(tab, clicks)
  made = her_work(tab)

  tab.set_storage_full(stays_full)
  if tab.is_visible("Save again") { tab.click("Save again") }
  tab.reload()
  expect (her_work(tab) != made, tab.browser_messages().has("Leave site?"))
    == (stays_full, stays_full)
}

test "no change is kept only where a crash can take it" {
  clicks = changes[each(0..changes.size)]
  tab = open_with_damage()
  click_each(tab, clicks)
  made = her_work(tab)

  // A crash can put every area but :unsent back as it was.
  for area in [TabStorageArea.local, :device, :session, :tab] {
    for key in tab.stored_keys(area) { tab.store(area, key, none, is_heard: false) }
  }

  tab.store(:local, "wall", damaged_wall, is_heard: false)
  tab.reload()
  expect her_work(tab) == made
}

test "saving again doesn't erase a slip that another tab has filed meanwhile" {
  tab = open_with(["Canary", "Moonlight", "Primrose"])
  tab.set_storage_full(true)
  tab.click("Record a test of layers 1 and 2")
  file_slip(tab)
  tab.set_storage_full(false)
  other = open_tab("/")
  other.click("Record a test of layers 2 and 3")
  file_slip(other, yes_to: [:cracked])
  tab.click("Save again")
  other.reload()
  expect notices(other).has("Moonlight and Primrose cracked in testing.")
  expect tab.is_visible("Your latest changes aren’t saved.")
}

test "what an earlier version left unreadable is listed first, and goes last once it's put back" {
  tab = open_tab("/")
  tab.store(:local, "wall", `{"layers":["canary","lapis","del`)
  tab.store(:unsent, "slips.unread", "7")
  tab.store(:unsent, "slips", "8")
  tab.reload()
  two_entries = "2 saved entries among your slips can’t be read."
  expect alerts(tab) == [two_entries, "Part of the saved wall can’t be read."]
  tab.click("Show what was saved")
  expect tab.texts(css("details[open] code")) == ["7", "8"]
  click_each(tab, ["Throw away unreadable entry 1", "Put it back"])
  expect tab.texts(css("details[open] code")) == ["8", "7"]
  click_each(tab, ["Show the wall that was saved", "Throw away the unreadable wall"])
  tab.reload()
  expect layers_shown(tab) == ["Canary", "Lapis"] and alerts(tab) == [two_entries]
}
