// The bars that only need clear, and the button that pins them with it.
import test_tabs { BrowserTab, css, wait }
import ./helpers {
  SlipQuestion, bars_under, count_beside, file_slip, hunt, layers_shown, notices, open_with,
  place_shown, store_slips, tags_on, wall_count,
}

with test_tabs

test "clear goes only on the side where the bar darkens, from a card or a form" {
  tab = open_with(["Canary", "Kingfisher"])
  hunt(tab, "between layers 1 and 2")
  if each(true, false) {
    tab.click("Saffron: Pin with clear")
  } else {
    tab.click("Open Saffron")
    tab.click(css("dialog button", text: "Pin with clear"))
  }

  expect layers_shown(tab) == ["Canary", "Saffron", "Clear", "Kingfisher"]
  expect tab.count(css("dialog")) == 0 and place_shown(tab) == "at the outside"
}

test "a replacement that darkens on both sides gets clear on both, in one step" {
  tab = open_with(["Canary", "Lapis", "Saffron"])
  hunt(tab, "instead of layer 2, Lapis")
  expect tags_on(tab, "Kingfisher").has("Darkens on Canary, Saffron")
  expect tags_on(tab, "Verdigris").has("Never tried with Saffron")
  cured = bars_under(tab, "Only needs clear")
  expect wall_count(tab, "Darkens where they touch") == 11
  expect cured.size == 7 and not cured.has("Verdigris")
  expect tab.texts(css(".bar-card:has(.with-clear) h3")) == cured

  tab.click("Kingfisher: Pin with clear")
  expect layers_shown(tab) == ["Canary", "Clear", "Kingfisher", "Clear", "Saffron"]
  expect notices(tab) == ["This wall sits quietly."] and place_shown(tab) == "at the outside"
  tab.click("Undo")
  expect layers_shown(tab) == ["Canary", "Lapis", "Saffron"]
}

fn test_with_clear(tab: BrowserTab, title: Str, found: SlipQuestion) {
  tab.click("Open {title}")
  tab.click(css("dialog button", text: "Record a test"))
  tab.type("Melted with", "Clear")
  file_slip(tab, yes_to: [found])
  wait(1s)
  expect tab.count(css("dialog button", text: "Pin with clear")) == 0
  tab.click("Close the form")
}

test "her own slips about clear take bars from under “Only needs clear”" {
  tab = open_with(["Canary"])
  expect count_beside(tab, "Canary: Only needs clear") == 10 and tab.count(css(".with-clear")) == 10
  test_with_clear(tab, "Kingfisher", :darkened)
  expect count_beside(tab, "Canary: Only needs clear") == 9
  test_with_clear(tab, "Canary", :cracked)
  expect count_beside(tab, "Canary: Only needs clear") == 0 and tab.count(css(".with-clear")) == 0
  expect count_beside(tab, "Canary: Darkens where they touch") == 10
}

test "a double click pins with clear once, though the outside offers that too" {
  tab = open_with(["Canary"])
  hunt(tab, "under layer 1")
  tab.double_click("Kingfisher: Pin with clear")
  expect layers_shown(tab) == ["Kingfisher", "Clear", "Canary"]
}

test "while a slip can't be read, she can still pin with clear, and the words are hedged" {
  tab = open_with(["Canary"])
  store_slips(tab, ["7"])
  expect tab.texts(css(".cell .count")) == ["30", "38", "10", "10", "6", "13"]
  expect tab.texts(css(".heading"))[3] == "Needs only clear by readable slips"
  expect tab.count(css(".bar-card button", text: "Pin with clear")) == 10
  tab.click("Kingfisher: Pin with clear")
  expect layers_shown(tab) == ["Canary", "Clear", "Kingfisher"]
  expect notices(tab) == ["No warning from the slips that can be read."]
}
