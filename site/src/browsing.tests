import test_tabs { open_tab }
import ./helpers { bars_shown, count_beside }

with test_tabs

test "the four traits narrow the catalog together" {
  tab = open_tab("/")
  tab.click("Blue")
  expect tab.is_visible("9 of 60 bars")
  tab.click("Opal")
  expect bars_shown(tab) == ["Forget-Me-Not", "Glacier", "Thunderhead"]
  tab.click("Fades")
  expect bars_shown(tab) == ["Forget-Me-Not"]
  tab.click("Fades")
  tab.click("Firm")
  expect bars_shown(tab) == ["Glacier"]
}

test "a second hue takes the place of the first, as its count said" {
  tab = open_tab("/")
  tab.click("Opaque")
  tab.click("Blue")
  expect count_beside(tab, "Red") == 3
  tab.click("Red")
  expect bars_shown(tab) == ["Pillar Box", "Oxblood", "Kiln Brick"]
  expect tab.is_checked("Red") and not tab.is_checked("Blue")
}

test "the counts allow for a search, and there's a way back from finding nothing" {
  tab = open_tab("/")
  tab.type("Find a bar by name", " SEA ")
  expect bars_shown(tab) == ["Sea Foam", "Sea Fog"]
  expect count_beside(tab, "Teal") == 1 and count_beside(tab, "Red") == 0
  tab.click("Red")
  expect tab.is_visible("No bar on the shelf is all of that. Untick a box, or show them all.")
  tab.click("Show all")
  expect bars_shown(tab).size == 60 and tab.value("Find a bar by name") == ""
}

test "a name is found without its punctuation" {
  tab = open_tab("/")
  tab.type("Find a bar by name", "robins egg")
  expect bars_shown(tab) == ["Robin's Egg"]
  expect count_beside(tab, "Teal") == 1 and count_beside(tab, "Blue") == 0
  for typed in ["forget me not", "FORGETMENOT"] {
    tab.type("Find a bar by name", typed)
    expect bars_shown(tab) == ["Forget-Me-Not"]
  }

  tab.type("Find a bar by name", "sea f")
  expect bars_shown(tab) == ["Sea Foam", "Sea Fog"]
  tab.type("Find a bar by name", "-")
  expect bars_shown(tab).size == 60
}
