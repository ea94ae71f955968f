import test_tabs { open_tab }
import ./helpers { layers_shown, open_with }

with test_tabs

test "a bar can be pinned again, but not on top of itself" {
  tab = open_with(["Canary"])
  expect tab.is_disabled("Pin Canary")
  tab.click("Pin Lapis")
  tab.click("Pin Canary")
  tab.click("Remove layer 1, Canary")
  expect layers_shown(tab) == ["Lapis", "Canary"]
}

test "starting over can be undone, and so can each step before it" {
  tab = open_tab("/")
  tab.click("Start with Canary yellow")
  tab.click("Pin Lapis")
  tab.click("Start over")
  expect layers_shown(tab).is_empty()
  tab.click("Undo")
  expect layers_shown(tab) == ["Canary", "Lapis"]
  tab.click("Undo")
  tab.click("Undo")
  expect layers_shown(tab).is_empty() and tab.is_disabled("Undo")
}
