import test_tabs { BrowserTab, css, in_row, open_tab, wait }
import ./helpers { hunt, layers_shown, notices, on_card, open_with }

with test_tabs

// Whether the row says that the bars moved alike, darkened and cracked.
fn ticks_in_row(tab: BrowserTab, day: Str) -> List<Text> {
  [3, 4, 5].map(
    column => tab.attribute(in_row(day, css("td:nth-child({column}) .tick-box")), "aria-label")
      else ""
  )
}

test "a form ticks the bar's four traits" {
  tab = open_tab("/")
  tab.click("Open Foxtail")
  expect tab.texts(css("dialog h2")) == ["Foxtail"] and tab.is_visible("No. 11")
  expect tab.texts(css(".choice:has(.is-ticked)"))
    == ["Orange", "Transparent", "Runny", "Turns metallic"]
}

test "the slips with the wall come first, and both of two that disagree are shown" {
  tab = open_with(["Delft", "Kingfisher"])
  tab.click("Open Canary")
  expect tab.texts(css(".partner b"))[..3] == ["Delft", "Kingfisher", "Delft"]
  expect tab.texts(css(".past td:nth-child(2)"))[..3]
    == ["Feb 10, 2024", "Sep 3, 2022", "Nov 21, 2020"]
  expect ticks_in_row(tab, "Feb 10, 2024") == ["Yes", "No", "No"]
  expect ticks_in_row(tab, "Sep 3, 2022") == ["Yes", "Yes", "No"]
  expect ticks_in_row(tab, "Nov 21, 2020") == ["Yes", "No", "Yes"]
  expect tab.texts(css("dialog .tags li"))
    == ["Cracked with Delft", "Darkens on Kingfisher", "Moves alike"]
}

test "a new arrival has no pairings, and has never been tried with the other 59" {
  tab = open_tab("/?bar=primrose")
  expect tab.is_visible("Nobody has tested this bar with anything yet.")
  tab.click("Never tried (59)")
  expect tab.count(css(".strangers button")) == 59
  tab.click("Go to Clear")
  expect tab.is_visible("Past pairings (57)")
  tab.click("Never tried (2)")
  expect tab.texts(css(".strangers button")) == ["Primrose", "Thunderhead"]
}

test "pinning from a form closes it" {
  tab = open_with(["Canary"])
  tab.click("Open Lapis")
  tab.click("Pin to the wall")
  expect tab.count(css("dialog")) == 0 and layers_shown(tab) == ["Canary", "Lapis"]
  tab.click("Open layer 2, Lapis")
  expect tab.is_visible("This is the outermost layer.")
}

test "Escape and Back each close a form, and leave the facets as they were" {
  tab = open_with(["Canary"])
  tab.click("Blue")
  tab.click("Open Kingfisher")
  tab.click("Go to Canary")
  tab.press("escape")
  expect tab.count(css("dialog")) == 0
  tab.click("Open Lapis")
  tab.back()
  expect tab.count(css("dialog")) == 0 and tab.is_checked("Blue")
}

test "a link to a bar that doesn't exist shows the catalog" {
  tab = open_tab("/?bar=unobtainium")
  expect tab.count(css("dialog")) == 0 and tab.is_visible("All 60 bars")
}

test "she keeps her place on the shelf, however many forms she leafs through" {
  tab = open_with(["Canary"])
  tab.hover("Open Lapis")
  place = tab.bounding_box("Open Lapis")
  tab.click("Open Lapis")
  tab.click("Go to Canary")
  tab.click("Close the form")
  wait(1s)
  expect tab.bounding_box("Open Lapis") == place
  expect tab.is_focused("Open Lapis")
}

test "sorting by a box gathers the slips that have it ticked" {
  tab = open_tab("/?bar=clear")
  tab.click(css("th button", text: "Cracked"))
  tab.click(css("th button", text: "Cracked"))
  expect tab.texts(css(".partner b"))[0] == "Spruce"
}

test "clear's form doesn't set it against the clear that's already in the wall" {
  tab = open_with(["Clear", "Canary"])
  tab.click("Open Clear")
  expect tab.texts(css("dialog .tags li")) == ["Sits quietly", "Moves alike"]
  tab.click("Pin to the wall")
  expect layers_shown(tab) == ["Clear", "Canary", "Clear"]
  expect notices(tab) == ["This wall sits quietly."]
}

test "a form foretells the warning that pinning its bar a second time brings" {
  tab = open_with(["Canary", "Clear", "Kingfisher"])
  expect notices(tab) == ["This wall sits quietly."]
  tab.click("Open Canary")
  expect tab.texts(css("dialog .tags li")) == ["Darkens on Kingfisher", "Moves alike"]
  tab.click("Pin to the wall")
  expect notices(tab) == ["Kingfisher and Canary darken where they touch."]
}

test "cards and forms say what a pin does, where there's no other layer to fight with" {
  tab = open_tab("/")
  expect tab.texts(on_card("Canary", ".pin")) == ["Pin as layer 1"]
  tab.click("Open Canary")
  expect tab.is_visible("Nothing to fight with yet.")
  tab.click("Pin to the wall")
  expect tab.texts(on_card("Canary", ".pin")) == ["Pinned outermost"]
  hunt(tab, "instead of layer 1, Canary")
  expect tab.texts(css(".hint")) == ["No other layer would stay, so there’s nothing to fight with."]
  tab.click("Open Lapis")
  expect tab.is_enabled(css("dialog button", text: "Replace Canary"))
}
