import test_tabs { css }
import ./helpers {
  layers_shown, notices, open_laptop_with_ten_layers, open_with, slip_text, store_slips,
}

with test_tabs

test "clear lifts a darkening, which comes back when the clear is taken out" {
  tab = open_with(["Canary", "Kingfisher"])
  expect notices(tab) == ["Canary and Kingfisher darken where they touch."]
  tab.click("Put clear between layers 1 and 2")
  expect layers_shown(tab) == ["Canary", "Clear", "Kingfisher"]
  expect notices(tab) == ["This wall sits quietly."]
  tab.click("Remove layer 2, Clear")
  expect notices(tab) == ["Canary and Kingfisher darken where they touch."]
}

test "a crack is warned of through clear" {
  tab = open_with(["Canary"])
  expect notices(tab).is_empty()
  tab.click("Add a layer of clear")
  tab.click("Pin Delft")
  expect notices(tab) == ["Canary and Delft cracked in testing."]
  expect tab.texts(css(".notice small")) == ["Layers 1 and 3. Clear between them won’t help."]
}

test "an untested pair isn't called quiet, though each bar is quiet on the clear between them" {
  tab = open_with(["Canary", "Clear", "Moonlight"])
  expect notices(tab) == ["Canary and Moonlight have never been tried together."]
}

test "clear is a glass like any other, and can crack too" {
  expect notices(open_with(["Spruce", "Clear"])) == ["Spruce and Clear cracked in testing."]
}

test "clear that lifts a darkening leaves the wall's other warnings, and can bring its own" {
  tab = open_with(["Delft", "Canary", "Kingfisher", "Spruce"])
  stain = "Canary and Kingfisher darken where they touch."
  before = notices(tab)
  expect before.has(stain) and before.has("Delft and Canary cracked in testing.")
  tab.click("Put clear between layers 2 and 3")
  var expected = before.filter(notice => notice != stain)
  expected.push("Clear and Spruce cracked in testing.")
  expect notices(tab).sorted() == expected.sorted()
}

test "more clear isn't offered for a color that darkens with clear" {
  tab = open_with(["Clear", "Lapis", "Clear"])
  stain = slip_text("lapis", "clear", yes_to: [:darkened])
  store_slips(tab, [stain])
  tab.reload()
  expect notices(tab)
    == ["Clear and Lapis darken where they touch.", "Lapis and Clear darken where they touch."]
  expect tab.texts(css(".notice button"))
    == ["Replace Clear…", "Replace Lapis…", "Replace Lapis…", "Replace Clear…"]
}

test "the top of the panel counts the warnings, though most are out of sight" {
  tab = open_laptop_with_ten_layers()
  count = css(".wall-panel header .alarm")
  expect tab.texts(count) == ["{notices(tab).size} warnings"] and tab.bounding_box(count).y < 150.0
  tab.click("Start over")
  expect tab.count(count) == 0
}
