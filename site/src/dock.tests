import test_tabs { css, open_tab, wait }
import ./helpers { bars_shown, notices }

with test_tabs

test "on a phone, the traits and the wall are drawers, and the dock counts the warnings" {
  tab = open_tab("/")
  tab.resize(360, 740)
  wait(1s)
  tab.click("Pin Canary")
  tab.click("Choose traits")
  tab.click("Blue")
  tab.click("Show 9 bars")
  tab.click("Canary: Cracked in testing")
  expect bars_shown(tab) == ["Delft", "Midnight Ink"]
  tab.click("Pin Delft")
  expect tab.texts(css(".alarm")) == ["1 warning"]
  expect not tab.overflows_horizontally(css("html"))
  tab.click(css(".wall-button"))
  expect notices(tab) == ["Canary and Delft cracked in testing."]
}
