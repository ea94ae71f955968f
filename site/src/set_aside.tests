// What becomes of her ticks as she looks at other places.
import test_tabs { BrowserTab, css, wait }
import ./helpers {
  bars_shown, click_each, hunt, lines_shown, open_with, pin_card, place_shown, slip_text,
  store_slips, wall_text,
}

with test_tabs

test "the line and tick of a color that would be replaced go, and come back with it" {
  tab = open_with(["Canary", "Delft", "Clear"])
  click_each(tab, ["Blue", "Canary: Sits quietly", "Delft: Sits quietly"])
  expect bars_shown(tab) == ["Harbor Cobalt", "Kingfisher", "Forget-Me-Not", "Lapis"]
  tab.click("Replace Delft in layer 2")
  expect lines_shown(tab) == ["The whole wall", "Canary touches", "Clear touches"]
  expect tab.is_checked("Canary: Sits quietly")
  expect bars_shown(tab) == ["Harbor Cobalt", "Forget-Me-Not", "Lapis"]
  hunt(tab, "at the outside")
  expect tab.is_checked("Delft: Sits quietly")
}

test "a lone color's tick goes back to its own line, unless the wall has changed" {
  tab = open_with(["Canary", "Delft"])
  tab.click("Canary: Sits quietly")
  expect bars_shown(tab).size == 40
  click_each(tab, ["Replace Delft in layer 2"])
  expect lines_shown(tab) == ["Canary"] and tab.is_checked("Canary: Sits quietly")
  expect bars_shown(tab).size == 30
  click_each(tab, ["Back to the outside"])
  expect tab.is_checked("Canary: Sits quietly") and tab.count(css(".cell :checked")) == 1
  expect bars_shown(tab).size == 40

  click_each(tab, ["Replace Delft in layer 2"])
  pin_card(tab, "Lapis")
  click_each(tab, ["Back to the outside"])
  expect tab.is_checked("The whole wall: Sits quietly") and tab.count(css(".cell :checked")) == 1
  expect bars_shown(tab).size == 16
}

const quiet_on_delft: List<Text> = [
  "Harbor Cobalt", "Kingfisher", "Forget-Me-Not", "Midnight Ink", "Lapis",
]

fn open_with_a_tick_set_aside() -> BrowserTab {
  tab = open_with(["Canary", "Delft", "Clear"])
  click_each(tab, ["Blue", "Delft: Sits quietly"])
  expect bars_shown(tab) == quiet_on_delft
  click_each(tab, ["Replace Delft in layer 2"])
  expect bars_shown(tab).size == 9
  tab
}

test "a tick that's set aside comes back, whatever she does with traits, the search and slips" {
  tab = open_with_a_tick_set_aside()
  click_each(tab, ["Teal", "Teal"])
  for typed in ["lapis", ""] { tab.type("Find a bar by name", typed) }
  store_slips(tab, [slip_text("primrose", "clear")])
  click_each(tab, ["Back to the outside"])
  expect tab.is_checked("Delft: Sits quietly") and bars_shown(tab) == quiet_on_delft
}

const reasons_to_forget: List<List<Str>> = [
  ["Canary: Moves alike"],
  ["Canary: Moves alike", "Canary: Moves alike"],
  ["Show all"],
  ["Remove layer 3, Clear", "Undo"],
  ["Lapis: Replace Delft", "Undo"],
]

test "a tick that's set aside is forgotten if she ticks a behavior, shows all or changes the wall" {
  tab = open_with_a_tick_set_aside()
  click_each(tab, reasons_to_forget[each(0..reasons_to_forget.size)])
  hunt(tab, "at the outside")
  expect not tab.is_checked("Delft: Sits quietly")
}

test "a tick that's set aside is forgotten if another tab changes the wall, not if it only saves" {
  tab = open_with_a_tick_set_aside()
  is_changed = each(true, false)
  text = wall_text([:canary, :delft, if is_changed { :lapis } else { :clear }])

  // The space makes it new text, even if it's the same wall.
  tab.store(:unsent, "wall", text + " ")
  wait(1s)
  expect place_shown(tab) == "at the outside"
  expect tab.is_checked("Delft: Sits quietly") == not is_changed
}

test "“Show all” is hidden while her only tick is set aside, and comes back with it" {
  tab = open_with(["Canary", "Delft", "Clear"])
  tab.click("Delft: Sits quietly")
  expect tab.is_visible("22 of 60 bars") and tab.is_visible("Show all")
  click_each(tab, ["Replace Delft in layer 2"])
  expect tab.is_visible("All 60 bars") and not tab.is_visible("Show all")
  click_each(tab, ["Back to the outside"])
  expect tab.is_visible("22 of 60 bars") and tab.is_visible("Show all")
  expect bars_shown(tab).size == 22
}
