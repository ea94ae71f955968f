import test_tabs { BrowserTab, open_blank_tab, open_tab, wait }
import ./helpers { hunt, layers_shown, place_shown, store_wall, wall_text }

with test_tabs

// The page used to save the wall in :local.
fn open_with_old_wall() -> BrowserTab {
  tab = open_blank_tab()
  tab.store(:local, "wall", wall_text([:canary, :lapis]))
  tab.visit("/")
  tab
}

test "a wall that the old page saved opens, and doesn't come back once she has started over" {
  tab = open_with_old_wall()
  expect layers_shown(tab) == ["Canary", "Lapis"]
  tab.click("Start over")
  tab.reload()
  expect layers_shown(tab) == []
}

test "her first change to it can be undone, and another tab sees both" {
  tab = open_with_old_wall()
  other = open_tab("/")
  tab.click("Pin Delft")
  wait(1s)
  expect layers_shown(other) == ["Canary", "Lapis", "Delft"]
  tab.click("Undo")
  wait(1s)
  expect layers_shown(other) == ["Canary", "Lapis"]
}

test "opening it saves nothing over a wall that's about to come back from a crash" {
  tab = open_with_old_wall()
  wait(1s)
  expect tab.stored(:unsent, "wall") is none
  store_wall(tab, [:spruce])
  expect layers_shown(tab) == ["Spruce"]
}

test "a tab that still runs the old page is followed, until the new one has saved" {
  tab = open_with_old_wall()
  hunt(tab, "instead of layer 2, Lapis")
  tab.store(:local, "wall", wall_text([:spruce]))
  wait(1s)
  expect layers_shown(tab) == ["Spruce"] and place_shown(tab) == "at the outside"
  tab.click("Pin Delft")
  tab.store(:local, "wall", wall_text([]))
  wait(1s)
  expect layers_shown(tab) == ["Spruce", "Delft"] and tab.is_enabled("Undo")
}
