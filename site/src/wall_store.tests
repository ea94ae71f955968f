import test_tabs { BrowserTab, TabStorageArea, css, open_blank_tab, open_tab, wait }
import ./helpers { alerts, hunt, layers_shown, open_with, place_shown, store_wall, wall_text }

with test_tabs

test "the wall outlasts a reload, and Undo can't erase another tab's work" {
  tab = open_with(["Canary"])
  open_tab("/").click("Pin Lapis")
  wait(1s)
  expect tab.is_disabled("Undo")
  tab.reload()
  expect layers_shown(tab) == ["Canary", "Lapis"]
}

test "a pin in a tab that was frozen doesn't erase the layers that another has added" {
  tab = open_with(["Canary"])
  store_wall(tab, [:canary, :lapis, :delft], is_heard: false)
  tab.click("Pin Clear")
  expect layers_shown(tab) == ["Canary", "Lapis", "Delft"]
  expect tab.is_visible("Another tab had changed the wall, so that wasn’t done.")
}

test "no change is made to a wall that she hasn't seen, and the next one works" {
  tab = open_with(["Canary", "Kingfisher"])
  store_wall(tab, [:lapis], is_heard: false)
  tab.click(
    each(
      "Pin Delft",
      "Remove layer 2, Kingfisher",
      "Put clear between layers 1 and 2",
      "Start over",
      "Undo",
    )
  )
  expect layers_shown(tab) == ["Lapis"] and tab.is_disabled("Undo")
  tab.click("Pin Canary")
  tab.reload()
  expect layers_shown(tab) == ["Lapis", "Canary"]
}

test "a saved wall that can't be read leaves an empty one that works" {
  tab = open_tab("/")
  tab.store(:unsent, "wall", `{"layers":["unobtainium"]}`)
  tab.reload()
  tab.click("Pin Lapis")
  expect layers_shown(tab) == ["Lapis"]
}

test "a saved layer that can't be read raises an alert, and costs no other layer" {
  tab = open_tab("/")
  tab.store(
    each(TabStorageArea.unsent, :local),
    "wall",
    `{"layers":["canary","unobtainium","delft"]}`,
  )
  tab.reload()
  expect layers_shown(tab) == ["Canary", "Delft"]
  expect alerts(tab) == ["Part of the saved wall can’t be read."]
}

test "a wall that can't be read is shown until she throws it away, which leaves her layers" {
  tab = open_tab("/")
  tab.store(each(TabStorageArea.unsent, :local), "wall", `{"layers":["canary","del`)
  tab.reload()
  tab.click("Pin Lapis")
  tab.reload()
  tab.click("Show the wall that was saved")
  expect tab.texts(css(".unreadable code")) == [`{"layers":["canary","del`]
  tab.click("Throw away the unreadable wall")
  tab.reload()
  expect tab.count(css(".unreadable")) == 0 and layers_shown(tab) == ["Canary", "Lapis"]
}

// The page used to save the wall in :local.
fn open_with_old_wall() -> BrowserTab {
  tab = open_blank_tab()
  tab.store(:local, "wall", wall_text([:canary, :lapis]))
  tab.visit("/")
  tab
}

test "a wall that the old page saved opens, and doesn't come back once she has started over" {
  tab = open_with_old_wall()
  expect layers_shown(tab) == ["Canary", "Lapis"]
  tab.click("Start over")
  tab.reload()
  expect layers_shown(tab) == []
}

test "her first change to an old page's wall can be undone, and another tab sees both steps" {
  tab = open_with_old_wall()
  other = open_tab("/")
  tab.click("Pin Delft")
  wait(1s)
  expect layers_shown(other) == ["Canary", "Lapis", "Delft"]
  tab.click("Undo")
  wait(1s)
  expect layers_shown(other) == ["Canary", "Lapis"]
}

test "opening an old page's wall saves nothing over one that's about to come back from a crash" {
  tab = open_with_old_wall()
  wait(1s)
  expect tab.stored(:unsent, "wall") is none
  store_wall(tab, [:spruce])
  expect layers_shown(tab) == ["Spruce"]
}

test "a tab that still runs the old page is followed, until the new one has saved" {
  tab = open_with_old_wall()
  hunt(tab, "instead of layer 2, Lapis")
  tab.store(:local, "wall", wall_text([:spruce]))
  wait(1s)
  expect layers_shown(tab) == ["Spruce"] and place_shown(tab) == "at the outside"
  tab.click("Pin Delft")
  tab.store(:local, "wall", wall_text([]))
  wait(1s)
  expect layers_shown(tab) == ["Spruce", "Delft"] and tab.is_enabled("Undo")
}
