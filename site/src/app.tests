import test_tabs { css, open_tab }
import ./helpers { bars_shown, count_beside, layers_shown, lines_shown, notices, tags_on }

with test_tabs

test "the catalog shows all sixty bars with their traits" {
  tab = open_tab("/")
  expect tab.count(css(".bar-card")) == 60
  expect tab.texts(css(".bar-card h3"))[..2] == ["Pillar Box", "Garnet"]
  expect tab.texts(css(".traits"))[..2]
    == ["Opaque · Firm", "Transparent · Medium · Strikes deeper"]
}

test "a swatch runs from its bar's color to the one that it turns" {
  tab = open_tab("/")
  expect tab.attribute(css(".bar-card:nth-child(2) .glass"), "fill") == "url(#heat-1)"
  expect tab.attribute(css("#heat-1 stop:first-child"), "stop-color") == "#b3203a"
  expect tab.attribute(css("#heat-1 stop:last-child"), "stop-color") == "#5e0a1c"
}

test "the README's example leads from Canary to a blue that sits quietly on it" {
  tab = open_tab("/")
  tab.click("Start with Canary yellow")
  expect layers_shown(tab) == ["Canary"] and lines_shown(tab) == ["Canary"]

  tab.click("Blue")
  expect tab.is_visible("9 of 60 bars")
  expect ["Kingfisher", "Delft", "Moonlight"].map(title => tags_on(tab, title)[0])
    == ["Darkens on Canary", "Cracked with Canary", "Never tried with Canary"]

  expect count_beside(tab, "Canary: Sits quietly") == 3
  tab.click("Canary: Sits quietly")
  expect bars_shown(tab) == ["Harbor Cobalt", "Forget-Me-Not", "Lapis"]

  tab.click("Open Lapis")
  expect tab.texts(css("dialog .tags li")) == ["Sits quietly", "Moves alike"]
  expect tab.texts(css(".partner b"))[0] == "Canary"

  tab.click("Pin to the wall")
  expect tab.count(css(".band")) == 2 and notices(tab) == ["This wall sits quietly."]
}

test "clicking and typing at random breaks nothing" {
  set_time_limit(480s)
  tab = open_tab("/")
  tab.click("Pin Canary")
  tab.run_random_steps(80)
}
