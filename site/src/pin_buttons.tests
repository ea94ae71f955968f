import test_tabs
import ./helpers { hunt, layers_shown, on_card, open_with }

with test_tabs

test "a double click pins at the place, and not at the outside too" {
  tab = open_with(["Canary"])
  hunt(tab, "under layer 1")
  tab.double_click(on_card("Primrose", ".pin"))
  expect layers_shown(tab) == ["Primrose", "Canary"]
}

test "after a pin by the keys, the focus is still on that card" {
  tab = open_with(["Canary"])
  hunt(tab, "under layer 1")
  tab.press_in(on_card("Lapis", ".pin"), "enter")
  expect tab.is_focused(on_card("Lapis", ".pins"))
}
