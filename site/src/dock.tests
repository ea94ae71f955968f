import test_tabs { css, open_tab, wait }
import ./helpers { answer_slip, bars_shown, file_slip, notices, open_with }

with test_tabs

test "on a phone, the traits and the wall are drawers, and the dock counts the warnings" {
  tab = open_tab("/")
  tab.resize(360, 740)
  wait(1s)
  tab.click("Pin Canary")
  tab.click("Choose traits")
  tab.click("Blue")
  tab.click("Show 9 bars")
  tab.click("Canary: Cracked in testing")
  expect bars_shown(tab) == ["Delft", "Midnight Ink"]
  tab.click("Pin Delft")
  expect tab.texts(css(".alarm")) == ["1 warning"]
  expect not tab.overflows_horizontally(css("html"))
  tab.click(css(".wall-button"))
  expect notices(tab) == ["Canary and Delft cracked in testing."]
}

test "turning a tablet doesn't lose a slip that's half written" {
  tab = open_with(["Canary", "Moonlight"])
  tab.click("Record a test of layers 1 and 2")
  answer_slip(tab, yes_to: [:cracked])
  tab.resize(800, 1200)
  wait(1s)
  tab.click("File the slip")
  tab.click(css(".wall-button"))
  expect notices(tab) == ["Canary and Moonlight cracked in testing."]
}

test "a slip can be filed from the wall's drawer" {
  tab = open_with(["Canary", "Moonlight"])
  tab.resize(360, 740)
  wait(1s)
  tab.click(css(".wall-button"))
  tab.click("Record a test of layers 1 and 2")
  file_slip(tab)
  expect notices(tab) == ["This wall sits quietly."]
}

test "the dock counts every warning, and takes the color of the worst" {
  tab = open_with(["Kingfisher", "Canary", "Delft"])
  warning_count = notices(tab).size
  tab.resize(360, 740)
  wait(1s)
  expect tab.texts(css(".alarm.tone-cracked")) == ["{warning_count} warnings"]
}

test "on a phone, each button for clear has its warnings in plain sight" {
  tab = open_with(["Spruce", "Primrose", "Thunderhead", "Canary", "Lagoon"])
  tab.resize(360, 740)
  wait(1s)
  tab.click(css(".wall-button"))
  for warning in [
    "Clear cracked with Spruce",
    "Clear has never been tried with Primrose, Thunderhead",
  ] {
    expect tab.count(css(".drawer .tags li"), showing: warning) == 2
  }

  expect not tab.overflows_horizontally(css(".drawer"))
}
