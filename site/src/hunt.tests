import test_tabs { BrowserTab, css, open_blank_tab, role, wait }
import ./helpers {
  bars_shown, bars_under, file_slip, forewarnings, handle, hunt, layers_shown, lines_shown, notices,
  on_card, open_with, pin_card, place_shown, press_keys, store_wall, tags_on, wall_count,
}

with test_tabs

fn refused(tab: BrowserTab) -> List<Text> { tab.texts(css(".bar-card:has(.pin:disabled) h3")) }

test "every place is offered, and choosing one isn't a change, a step to undo or saved" {
  tab = open_with(["Canary", "Delft"])
  tab.reload()
  saved = tab.stored(:unsent, "wall")
  tab.click("Hunting at the outside")
  expect tab.texts(role(:option)) == [
    "under layer 1",
    "instead of layer 1, Canary",
    "between layers 1 and 2",
    "instead of layer 2, Delft",
    "at the outside",
  ]
  tab.click(role(:option, "under layer 1"))
  expect place_shown(tab) == "under layer 1" and layers_shown(tab) == ["Canary", "Delft"]
  expect tab.is_disabled("Undo") and tab.stored(:unsent, "wall") == saved
}

test "the keys choose a place, and those that they pass cost no tick and no search" {
  tab = open_with(["Canary", "Delft", "Clear"])
  tab.click("Delft: Sits quietly")
  tab.type("Find a bar by name", "lapis")
  tab.press_in("Hunting at the outside", "enter")
  for _ in 0..4 { tab.press("up") }
  tab.press("enter")
  expect place_shown(tab) == "between layers 1 and 2"
  expect tab.is_checked("Delft: Sits quietly") and bars_shown(tab) == ["Lapis"]
}

test "between two layers, a bar touches both, and a pin sends the place back to the outside" {
  tab = open_with(["Canary", "Kingfisher"])
  hunt(tab, "between layers 1 and 2")
  expect lines_shown(tab) == ["The whole wall", "Canary touches", "Kingfisher touches"]
  expect tab.texts(css(`[aria-label="Against The whole wall"] .count`))
    == ["11", "17", "20", "15", "7", "27"]
  expect refused(tab) == ["Canary", "Kingfisher"] and tags_on(tab, "Canary").is_empty()
  expect tab.texts(on_card("Canary", ".pin")) == ["Can’t go beside itself"]
  tab.click("Harbor Cobalt: Pin between 1 and 2")
  expect layers_shown(tab) == ["Canary", "Harbor Cobalt", "Kingfisher"]
  expect notices(tab) == ["This wall sits quietly."] and place_shown(tab) == "at the outside"
}

test "under layer 1, a bar touches only that one, and is judged against them all" {
  tab = open_with(["Canary", "Clear", "Kingfisher"])
  hunt(tab, "under layer 1")
  expect wall_count(tab, "Sits quietly") == 19 and wall_count(tab, "Only needs clear") == 8
  expect tags_on(tab, "Saffron") == ["Sits quietly", "Kept apart from Kingfisher"]
  expect tags_on(tab, "Lapis") == ["Never tried with Kingfisher"]
  expect tags_on(tab, "Kingfisher") == ["Darkens on Canary", "Moves alike"]
  tab.click("Kingfisher: Pin under Canary")
  expect layers_shown(tab) == ["Kingfisher", "Canary", "Clear", "Kingfisher"]
}

test "a color that's being replaced keeps its line if another layer of it stays" {
  tab = open_with(["Canary", "Delft", "Canary"])
  hunt(tab, "instead of layer 1, Canary")
  expect lines_shown(tab) == ["The whole wall", "Delft touches", "Canary"]
  expect tags_on(tab, "Ember").has("Cracked with Canary")
  expect tags_on(tab, "Lapis").has("Sits quietly")
  tab.click("Lapis: Replace Canary")
  expect notices(tab) == ["Delft and Canary cracked in testing."]
  expect tab.has_text(css(".notice small"), "Layers 2 and 3.")
  expect place_shown(tab) == "instead of layer 1, Lapis"
}

test "instead of the only layer there's nothing to judge, and a reload forgets the place" {
  tab = open_with(["Canary"])
  tab.click("Canary: Sits quietly")
  hunt(tab, "instead of layer 1, Canary")
  expect tab.count(css(".cell, .bar-card .tags li")) == 0
  expect bars_shown(tab).size == 60 and refused(tab) == ["Canary"]
  expect tab.texts(on_card("Canary", ".pin")) == ["Can’t replace itself"]
  tab.reload()
  expect layers_shown(tab) == ["Canary"] and place_shown(tab) == "at the outside"
}

test "a form judges its bar at the place, and its button says what it will do or why it can't" {
  tab = open_with(["Canary", "Delft", "Clear"])
  hunt(tab, "instead of layer 2, Delft")
  for (title, reason) in [("Delft", "Can’t replace itself"), ("Clear", "Can’t go beside itself")] {
    tab.click("Open {title}")
    expect tab.is_disabled(css("dialog button", text: reason))
    expect tab.count(css("dialog .tags li")) == 0
    tab.press("escape")
  }

  tab.click("Open Kingfisher")
  expect tab.is_visible("As layer 2")
  expect tab.texts(css("dialog .tags li")) == ["Darkens on Canary", "Moves alike"]
  tab.click(css("dialog button", text: "Replace Delft"))
  expect tab.count(css("dialog")) == 0 and layers_shown(tab) == ["Canary", "Kingfisher", "Clear"]
  expect place_shown(tab) == "instead of layer 2, Kingfisher"
}

const other_changes: List<(Text, List<Text>)> = [
  ("Add a layer of clear", ["Canary", "Kingfisher", "Clear"]),
  ("Put clear between layers 1 and 2", ["Canary", "Clear", "Kingfisher"]),
  ("Remove layer 1, Canary", ["Kingfisher"]),
  ("Undo", ["Canary"]),
]

test "the wall's own buttons ignore the place, and send it back to the outside" {
  (button, after) = other_changes[each(0..other_changes.size)]
  tab = open_with(["Canary", "Kingfisher"])
  hunt(tab, each("under layer 1", "instead of layer 2, Kingfisher"))
  tab.click(button)
  expect layers_shown(tab) == after and place_shown(tab) == "at the outside"
}

test "moving a layer or starting over sends the place back to the outside" {
  tab = open_with(["Canary", "Kingfisher"])
  hunt(tab, "instead of layer 1, Canary")
  tab.press_in(handle(1), "space")
  press_keys(tab, ["down", "space"])
  expect place_shown(tab) == "at the outside"
  hunt(tab, "instead of layer 2, Canary")
  tab.click("Start over")
  tab.click("Undo")
  expect layers_shown(tab) == ["Kingfisher", "Canary"] and place_shown(tab) == "at the outside"
}

test "a layer of clear is judged and added at the outside, though it can't go at the place" {
  tab = open_with(["Clear", "Spruce"])
  hunt(tab, "instead of layer 2, Spruce")
  expect forewarnings(tab, "Add a layer of clear") == ["Clear cracked with Spruce"]
  tab.click("Add a layer of clear")
  hunt(tab, "instead of layer 3, Clear")
  expect tab.is_disabled("Add a layer of clear")
}

test "another tab's change sends the place back, and costs no tick of a color that's still there" {
  tab = open_with(["Canary", "Lapis", "Delft"])
  hunt(tab, "instead of layer 3, Delft")
  tab.click("Lapis: Sits quietly")
  store_wall(tab, if each(true, false) { [:canary, :lapis] } else { [:canary, :delft, :lapis] })
  expect place_shown(tab) == "at the outside" and tab.is_checked("Lapis: Sits quietly")
}

test "the open list of places follows another tab's change" {
  tab = open_with(["Canary", "Lapis", "Delft"])
  hunt(tab, "instead of layer 3, Delft")
  tab.click(css(".place-picker"))
  store_wall(tab, [:spruce])
  expect tab.texts(role(:option))
    == ["under layer 1", "instead of layer 1, Spruce", "at the outside"]
}

test "a replacement isn't made in a wall that she hasn't seen" {
  tab = open_with(["Canary", "Delft"])
  hunt(tab, "instead of layer 2, Delft")
  store_wall(tab, [:spruce], is_heard: false)
  pin_card(tab, "Lapis")
  expect layers_shown(tab) == ["Spruce"] and place_shown(tab) == "at the outside"
}

test "filing a slip or throwing it away keeps the place, and judges afresh" {
  tab = open_with(["Canary", "Delft"])
  hunt(tab, "instead of layer 2, Delft")
  tab.click("Open Primrose")
  tab.click(css("dialog button", text: "Record a test"))
  tab.type("Melted with", "Canary")
  file_slip(tab, yes_to: [:darkened])
  expect tab.texts(css("dialog .tags li")) == ["Darkens on Canary"]
  wait(1s)
  tab.click("Throw away your slip with Canary")
  expect tab.texts(css("dialog .tags li")) == ["Never tried with Canary"]
  tab.click("Close the form")
  expect place_shown(tab) == "instead of layer 2, Delft"
}

test "from a warning, she replaces the blue that cracked, and can try another" {
  tab = open_with(["Canary", "Delft", "Clear"])
  tab.click("Replace Delft in layer 2")
  tab.click("Blue")
  expect bars_under(tab, "Sits quietly") == ["Harbor Cobalt", "Forget-Me-Not", "Lapis"]
  expect bars_under(tab, "Only needs clear") == ["Kingfisher", "Glacier"]
  expect bars_under(tab, "Cracked in testing") == ["Midnight Ink"]
  expect wall_count(tab, "Never tried") == 2 and refused(tab) == ["Delft"]
  expect tab.texts(on_card("Lapis", ".pin")) == ["Replace Delft"]

  pin_card(tab, "Lapis")
  expect layers_shown(tab) == ["Canary", "Lapis", "Clear"]
  expect notices(tab) == ["This wall sits quietly."]
  expect place_shown(tab) == "instead of layer 2, Lapis"
  expect wall_count(tab, "Sits quietly") == 2 and wall_count(tab, "Cracked in testing") == 2

  tab.click("Undo")
  expect layers_shown(tab) == ["Canary", "Delft", "Clear"] and place_shown(tab) == "at the outside"
}

test "each kind of warning offers to replace either of its layers" {
  outer = each("Delft", "Kingfisher", "Moonlight")
  tab = open_with(["Clear", "Canary", outer])
  tab.click(css(".notice button", text: "Replace Canary…"))
  expect place_shown(tab) == "instead of layer 2, Canary"
  tab.click(css(".notice button", text: "Replace {outer}…"))
  expect place_shown(tab) == "instead of layer 3, {outer}"
  expect tab.texts(css(".notice [aria-current=true]")) == ["Replace {outer}…"]
}

test "far down the shelf, on any screen, she can see the place and go back to the outside" {
  (width, height) = each((1366, 768), (1366, 500), (360, 740))
  tab = open_with(["Canary", "Forget-Me-Not"])
  hunt(tab, "instead of layer 2, Forget-Me-Not")
  tab.resize(width, height)
  wait(1s)
  tab.hover("Open Pewter")
  reminder = css(".place-reminder span")
  expect tab.texts(reminder) == ["Hunting instead of layer 2, Forget-Me-Not"]
  expect tab.bounding_box("Open Garnet").y < 0.0 <= tab.bounding_box(reminder).y < 40.0
  expect not tab.overflows_horizontally(css("html"))
  tab.click("Back to the outside")
  expect tab.count(reminder) == 0 and tab.texts(on_card("Pewter", ".pin")) == ["Pin as layer 3"]
  expect 0.0 < tab.bounding_box("Open Pewter").y < F64(height)
}

test "on a phone she taps a place, and choosing one from a warning uncovers the cards" {
  tab = open_blank_tab()
  tab.add_touch_screen()
  tab.resize(360, 740)
  tab.visit("/")
  store_wall(tab, [:canary, :delft])
  for target in [css(".wall-button"), css(".place-picker"), role(:option, "under layer 1")] {
    tab.tap(target)
    wait(1s)
  }

  expect place_shown(tab) == "under layer 1"
  tab.tap("Replace Delft in layer 2")
  expect tab.count(css("dialog")) == 0 and tab.texts(on_card("Lapis", ".pin")) == ["Replace Delft"]
}

test "dragging a layer with the mouse is one step to undo, and sends the place to the outside" {
  tab = open_with(["Canary", "Kingfisher", "Clear"])
  hunt(tab, "under layer 1")
  tab.drag(handle(3), handle(2))
  wait(1s)
  expect layers_shown(tab) == ["Canary", "Clear", "Kingfisher"]
  expect notices(tab) == ["This wall sits quietly."] and place_shown(tab) == "at the outside"
  tab.click("Undo")
  expect layers_shown(tab) == ["Canary", "Kingfisher", "Clear"]
  expect notices(tab) == ["Canary and Kingfisher darken where they touch."]
}

test "a move that she calls off with Escape keeps the place and the focus, and isn't a step" {
  tab = open_with(["Canary", "Clear", "Kingfisher"])
  hunt(tab, "under layer 1")
  tab.focus(handle(2))
  press_keys(tab, ["space", "down", "escape"])
  expect layers_shown(tab) == ["Canary", "Clear", "Kingfisher"]
  expect place_shown(tab) == "under layer 1" and tab.is_focused(handle(2))
  tab.click("Undo")
  expect layers_shown(tab) == ["Canary", "Clear"]
}

test "swapping two layers of one bar moves the focus, but keeps the place and isn't a step" {
  tab = open_with(["Clear", "Canary", "Clear"])
  tab.click("Remove layer 2, Canary")
  hunt(tab, "under layer 1")
  tab.focus(handle(1))
  press_keys(tab, ["space", "down", "space"])
  expect tab.is_focused(handle(2)) and place_shown(tab) == "under layer 1"
  tab.click("Undo")
  expect layers_shown(tab) == ["Clear", "Canary", "Clear"]
}
