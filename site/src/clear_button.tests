import test_tabs { css }
import ./helpers { forewarnings, layers_shown, notices, open_with, slip_text, store_slips }

with test_tabs

const add_clear = "Add a layer of clear"

test "both buttons for clear say that it cracked with Spruce, and one press still puts it in" {
  tab = open_with(["Spruce", "Canary", "Lagoon"])
  for button in [add_clear, "Put clear between layers 2 and 3"] {
    expect forewarnings(tab, button) == ["Clear cracked with Spruce"]
  }

  tab.click("Put clear between layers 2 and 3")
  expect layers_shown(tab) == ["Spruce", "Canary", "Clear", "Lagoon"]
  expect notices(tab).has("Spruce and Clear cracked in testing.")

  // More clear would crack too, until clear is outermost and no more can be added.
  expect forewarnings(tab, add_clear) == ["Clear cracked with Spruce"]
  tab.click(add_clear)
  expect tab.is_disabled(add_clear) and forewarnings(tab, add_clear).is_empty()
}

test "both buttons for clear say that it's untried with Primrose, until Primrose is gone" {
  tab = open_with(["Primrose", "Canary", "Kingfisher"])
  for button in [add_clear, "Put clear between layers 2 and 3"] {
    expect forewarnings(tab, button) == ["Clear has never been tried with Primrose"]
  }

  expect tab.count(css(".wall-panel .tags li")) == 2
  tab.click("Remove layer 1, Primrose")
  expect tab.count(css(".wall-panel .tags li")) == 0
}

test "by her own slips, clear is said to darken just the colors that it would touch" {
  tab = open_with(["Lapis", "Canary", "Kingfisher"])
  stains =
    ["lapis", "canary", "kingfisher"].map(name => slip_text("clear", name, yes_to: [:darkened]))
  store_slips(tab, stains)
  expect forewarnings(tab, add_clear) == ["Clear darkens on Kingfisher"]
  expect forewarnings(tab, "Put clear between layers 2 and 3")
    == ["Clear darkens on Canary, Kingfisher"]
}

test "on Spruce alone, clear's warning is framed with its button, and says that it's an if" {
  tab = open_with(["Spruce"])
  expect notices(tab).is_empty()
  expect tab.texts(css(".has-warning > *"))
    == ["If you add clear, the wall will warn:", "Clear cracked with Spruce", add_clear]
  tab.click(add_clear)
  expect tab.count(css(".has-warning, .lead-in")) == 0
}
