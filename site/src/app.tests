import test_tabs { css, open_tab }

with test_tabs

test "the catalog shows all sixty bars with their traits" {
  tab = open_tab("/")
  expect tab.count(css(".bar-card")) == 60
  expect tab.texts(css(".bar-card h3"))[..2] == ["Pillar Box", "Garnet"]
  expect tab.texts(css(".traits"))[..2]
    == ["Opaque · Firm", "Transparent · Medium · Strikes deeper"]
}

test "a swatch runs from its bar's color to the one that it turns" {
  tab = open_tab("/")
  expect tab.attribute(css(".bar-card:nth-child(2) .glass"), "fill") == "url(#heat-1)"
  expect tab.attribute(css("#heat-1 stop:first-child"), "stop-color") == "#b3203a"
  expect tab.attribute(css("#heat-1 stop:last-child"), "stop-color") == "#5e0a1c"
}

test "clicking and typing at random breaks nothing" {
  set_time_limit(480s)
  tab = open_tab("/")
  tab.click("Pin Canary")
  tab.run_random_steps(80)
}
