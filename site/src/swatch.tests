import test_tabs { css, open_tab }

test "a stiff bar's tip stays level, and a runny one's drips" with test_tabs {
  tab = open_tab("/")
  ember = tab.attribute(css(".bar-card:nth-child(5) .is-transparent .glass"), "d") else ""
  lampblack = tab.attribute(css(".bar-card:nth-child(59) .is-opaque .glass"), "d") else ""
  expect ember.contains(" 166 26 A") and lampblack.contains(" 145 71 A")
}
