import test_tabs { open_tab, wait }
import ./helpers {
  bars_shown, click_each, count_beside, hunt, layers_shown, on_card, open_with, press_keys,
  traits_ticked,
}

with test_tabs

test "blue and teal are listed side by side, and come off one at a time" {
  tab = open_tab("/")
  click_each(tab, ["Blue", "Teal"])
  expect traits_ticked(tab) == ["Teal", "Blue"]
  expect tab.is_visible("14 of 60 bars")
  expect bars_shown(tab).first() == "Verdigris" and bars_shown(tab).last() == "Thunderhead"
  tab.click("Blue")
  expect bars_shown(tab) == ["Verdigris", "Lagoon", "Sea Foam", "Mallard", "Robin's Egg"]
  tab.click("Teal")
  expect tab.is_visible("All 60 bars") and bars_shown(tab).size == 60
}

test "a bar needs one ticked answer under each trait, whatever order she ticks them in" {
  tab = open_tab("/")
  boxes: List<Str> = ["Blue", "Transparent", "Soft", "Teal", "Opal", "Medium"]
  click_each(tab, if each(false, true) { boxes.reversed() } else { boxes })
  expect bars_shown(tab)
    == ["Lagoon", "Sea Foam", "Harbor Cobalt", "Kingfisher", "Forget-Me-Not", "Thunderhead"]
  click_each(tab, ["Stays the same", "Strikes deeper"])
  expect bars_shown(tab) == ["Lagoon", "Harbor Cobalt", "Kingfisher", "Thunderhead"]
  expect traits_ticked(tab).size == 8
  tab.click("Show all")
  expect traits_ticked(tab).is_empty() and bars_shown(tab).size == 60
}

test "a second behavior replaces the first, and neither hue" {
  tab = open_with(["Canary"])
  click_each(tab, ["Blue", "Teal", "Canary: Sits quietly"])
  expect bars_shown(tab) == ["Sea Foam", "Harbor Cobalt", "Forget-Me-Not", "Lapis"]
  tab.click("Canary: Only needs clear")
  expect not tab.is_checked("Canary: Sits quietly")
  expect traits_ticked(tab) == ["Teal", "Blue"]
  expect bars_shown(tab) == ["Verdigris", "Lagoon", "Robin's Egg", "Kingfisher", "Glacier"]
}

test "both hues stay ticked as the place and the wall change" {
  tab = open_with(["Canary", "Delft", "Clear"])
  click_each(tab, ["Blue", "Teal"])
  hunt(tab, "instead of layer 2, Delft")
  tab.click("The whole wall: Sits quietly")
  expect bars_shown(tab) == ["Sea Foam", "Harbor Cobalt", "Forget-Me-Not", "Lapis"]
  tab.click(on_card("Sea Foam", ".pin"))
  expect layers_shown(tab) == ["Canary", "Sea Foam", "Clear"]
  expect traits_ticked(tab) == ["Teal", "Blue"] and tab.is_checked("The whole wall: Sits quietly")
  expect bars_shown(tab) == ["Harbor Cobalt", "Forget-Me-Not", "Lapis"]
}

test "on a phone, one visit to the drawer ticks two hues, and a reload forgets them" {
  tab = open_tab("/")
  tab.resize(360, 740)
  wait(1s)
  click_each(tab, ["Choose traits", "Teal", "Blue"])
  expect traits_ticked(tab) == ["Teal", "Blue"]
  tab.click("Show 14 bars")
  tab.type("Find a bar by name", "la")
  expect bars_shown(tab) == ["Lagoon", "Mallard", "Lapis", "Glacier"]
  tab.reload()
  tab.click("Choose traits")
  expect traits_ticked(tab).is_empty() and tab.is_visible("Show 60 bars")
}

test "a trait with all of its boxes ticked leaves every bar" {
  tab = open_tab("/")
  click_each(tab, ["Transparent", "Opal", "Opaque"])
  expect traits_ticked(tab) == ["Transparent", "Opal", "Opaque"]
  expect bars_shown(tab).size == 60
  tab.click("Opaque")
  expect bars_shown(tab).size == 37
}

test "the keyboard ticks two hues, and unticks one" {
  tab = open_tab("/")
  tab.focus("Teal")
  press_keys(tab, ["space", "tab", "space"])
  expect traits_ticked(tab) == ["Teal", "Blue"] and bars_shown(tab).size == 14
  expect tab.is_focused("Blue")
  tab.press("space")
  expect traits_ticked(tab) == ["Teal"] and bars_shown(tab).size == 5
}

test "a count is the whole list that its box would leave, even if it adds no bar" {
  tab = open_tab("/")
  expect count_beside(tab, "Teal") == 5
  tab.click("Blue")
  expect ["Blue", "Teal", "Opal"].map(name => count_beside(tab, name)) == [9, 14, 3]
  tab.click("Teal")
  expect ["Blue", "Teal", "Red", "Opal"].map(name => count_beside(tab, name)) == [14, 14, 20, 4]
  tab.type("Find a bar by name", "sea")
  expect ["Blue", "Red", "Neutral", "Opaque"].map(name => count_beside(tab, name)) == [1, 1, 2, 0]
  tab.click("Red")
  expect bars_shown(tab) == ["Sea Foam"]
}
