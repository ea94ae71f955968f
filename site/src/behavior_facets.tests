import test_tabs { BrowserTab, css }
import ./helpers {
  bars_shown, click_each, count_beside, open_laptop_with_ten_layers, open_with, tags_on,
}

with test_tabs

test "she pins her yellow, and hunts for a blue that will sit quietly on it" {
  tab = open_with([])
  expect tab.count(css(".cell")) == 0
  tab.click("Pin Canary")
  tab.click("Blue")
  expect tab.texts(css(".heading")) == [
    "Sits quietly",
    "Moves alike",
    "Darkens where they touch",
    "Only needs clear",
    "Cracked in testing",
    "Never tried",
  ]
  expect tab.texts(css(".cell .count")) == ["3", "6", "2", "2", "2", "2"]
  tab.click("Canary: Sits quietly")
  expect bars_shown(tab) == ["Harbor Cobalt", "Forget-Me-Not", "Lapis"]

  tab.click("Add a layer of clear")
  expect tab.is_checked("The whole wall: Sits quietly")
  expect bars_shown(tab) == ["Harbor Cobalt", "Kingfisher", "Forget-Me-Not", "Lapis", "Glacier"]
  expect count_beside(tab, "Canary: Darkens where they touch") == 0
  expect count_beside(tab, "The whole wall: Cracked in testing") == 2
}

test "each card says how it would behave, and with which layer" {
  tab = open_with(["Canary"])
  expect tags_on(tab, "Lapis") == ["Sits quietly", "Moves alike"]
  expect tags_on(tab, "Kingfisher") == ["Darkens on Canary", "Moves alike"]
  expect tags_on(tab, "Canary").is_empty()
  tab.click("Pin Clear")
  expect tags_on(tab, "Kingfisher") == ["Sits quietly", "Moves alike", "Kept apart from Canary"]
  expect tags_on(tab, "Midnight Ink") == ["Cracked with Canary"]
  expect tags_on(tab, "Moonlight") == ["Never tried with Canary"]
  expect tags_on(tab, "Thunderhead") == ["Never tried with Canary, Clear"]
}

test "every count on the page is the number of cards that ticking its box leaves" {
  set_time_limit(120s)
  tab = open_with(["Canary", "Lagoon"])
  already = ["Transparent", "Canary: Moves alike"]
  boxes = box_names(tab)
  expect boxes.size == tab.count(css(".facet"))
  for name in boxes {
    for other in already { tab.click(other) }
    promised = count_beside(tab, name)
    if not tab.is_checked(name) { tab.click(name) }
    expect (name, tab.count(css(".bar-card"))) == (name, promised)
    tab.click("Show all")
  }
}

fn box_names(tab: BrowserTab) -> List<Text> {
  var names = tab.texts(css(".trait-facets .wording"))
  for subject in ["The whole wall", "Canary", "Lagoon"] {
    for heading in tab.texts(css(".heading")) {
      if subject != "The whole wall" and heading == "Only needs clear" { continue }
      names.push("{subject}: {heading}")
    }
  }

  names
}

test "unpinning a color drops its ticks, and they don't come back with it" {
  tab = open_with(["Canary", "Lagoon"])
  tab.click("Blue")
  tab.click("Canary: Cracked in testing")
  expect bars_shown(tab) == ["Delft", "Midnight Ink"]
  tab.click("Remove layer 1, Canary")
  expect bars_shown(tab).size == 9
  tab.click("Undo")
  expect bars_shown(tab).size == 9 and not tab.is_checked("Canary: Cracked in testing")
}

test "a color's tick stays when the other colors are unpinned" {
  tab = open_with(["Canary", "Lagoon"])
  tab.click("Blue")
  tab.click("Canary: Sits quietly")
  tab.click("Remove layer 2, Lagoon")
  expect tab.is_checked("Canary: Sits quietly")
  expect bars_shown(tab) == ["Harbor Cobalt", "Forget-Me-Not", "Lapis"]
}

test "the page says which layer is next, and which color it would touch" {
  tab = open_with(["Canary", "Lagoon"])
  expect tab.texts(css(".pin"))[0] == "Pin as layer 3"
  expect tab.attribute(css(".line:has(small)"), "aria-label") == "Against Lagoon"
}

test "a bar that's in the wall says that it would darken, and is counted there" {
  tab = open_with(["Canary", "Clear", "Kingfisher"])
  tab.click("Yellow")
  expect tags_on(tab, "Canary") == ["Darkens on Kingfisher", "Moves alike"]
  expect tab.texts(css(".bar-card:has(.in-wall) h3")) == ["Canary"]
  expect count_beside(tab, "Canary: Sits quietly") == 2
  expect count_beside(tab, "Canary: Never tried") == 3
  expect count_beside(tab, "The whole wall: Darkens where they touch") == 4
  tab.click("The whole wall: Darkens where they touch")
  expect bars_shown(tab) == ["Canary", "Lemon Curd", "Saffron", "Mustard Seed"]
}

test "bars in the wall can sit quietly, but the outermost isn't judged" {
  tab = open_with(["Canary", "Clear", "Kingfisher", "Clear"])
  expect count_beside(tab, "The whole wall: Sits quietly") == 27
  expect tags_on(tab, "Clear").is_empty()
  tab.click("The whole wall: Sits quietly")
  quiet = bars_shown(tab)
  expect quiet.size == 27
  expect quiet.has("Canary") and quiet.has("Kingfisher") and not quiet.has("Clear")
}

test "two bars in the wall that cracked each name the other" {
  tab = open_with(["Canary", "Delft", "Clear"])
  expect count_beside(tab, "The whole wall: Cracked in testing") == 11
  tab.click("The whole wall: Cracked in testing")
  expect tags_on(tab, "Canary") == ["Cracked with Delft", "Moves alike"]
  expect tags_on(tab, "Delft") == ["Cracked with Canary", "Moves alike"]
}

test "“Only needs clear” answers the same question as “Sits quietly”, on the whole wall's line" {
  tab = open_with(["Canary"])
  click_each(tab, [
    "Blue",
    "Canary: Moves alike",
    "Canary: Sits quietly",
    "Canary: Only needs clear",
  ])

  expect bars_shown(tab) == ["Kingfisher", "Glacier"]
  expect tab.is_checked("Canary: Moves alike") and not tab.is_checked("Canary: Sits quietly")
  tab.click("Add a layer of clear")
  expect tab.is_checked("The whole wall: Only needs clear") and bars_shown(tab).is_empty()
  expect tab.count(css(".tone-needs_clear input")) == 1
}

test "the colors' lines fold away, but for those that have a tick" {
  tab = open_laptop_with_ten_layers()
  lines = css(".line .name")
  tab.click("Delft: Moves alike")
  listed = bars_shown(tab)
  expect tab.count(lines) == 11

  tab.click("Fold single colors")
  expect tab.count(lines) == 2
    and tab.is_checked("Delft: Moves alike")
    and bars_shown(tab) == listed
  tab.click("Delft: Moves alike")
  expect tab.count(lines) == 1 and tab.bounding_box(css(".behaviors")).height < 110.0
  tab.click("Show single colors")
  expect tab.count(lines) == 11
}

test "a lone color's line is the whole wall's, and doesn't fold" {
  tab = open_with(["Canary", "Lagoon"])
  tab.click("Fold single colors")
  tab.click("Remove layer 2, Lagoon")
  expect tab.is_visible("Canary: Sits quietly") and tab.count(css(".fold")) == 0
}
