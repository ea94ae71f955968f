import test_tabs { css, wait }
import ./helpers { clean_remarks, file_slip, notices, open_with }

with test_tabs

test "the wall remarks on colors that it keeps apart, unless they touch somewhere else" {
  tab = open_with(["Canary", "Clear", "Kingfisher"])
  expect tab.texts(css(".remark")) == ["The glass between Canary and Kingfisher keeps them clean."]
  tab.click("Pin Canary")
  expect tab.count(css(".remark")) == 0
}

test "glass that stains a color isn't said to keep it clean" {
  tab = open_with(["Canary", "Lagoon", "Kingfisher"])
  expect notices(tab) == ["Canary and Lagoon darken where they touch."]
  expect tab.texts(css(".remark")) == []
}

const kept_clean = "The glass between Canary and Kingfisher keeps them clean."

fn untried(inner: Str, outer: Str) -> Text { "{inner} and {outer} have never been tried together." }

test "glass that was never tried with two colors isn't said to keep them clean" {
  tab = open_with(["Canary", "Primrose", "Kingfisher"])
  expect notices(tab) == [untried("Canary", "Primrose"), untried("Primrose", "Kingfisher")]
  expect clean_remarks(tab) == []
}

test "a color isn't said to be kept clean while it touches an untried bar on its other side" {
  tab = open_with(["Canary", "Clear", "Kingfisher", "Primrose"])
  expect notices(tab) == ["Canary", "Clear", "Kingfisher"].map(inner => untried(inner, "Primrose"))
  expect clean_remarks(tab) == []
}

test "an untried bar that touches neither color leaves them clean" {
  tab = open_with(["Canary", "Clear", "Kingfisher", "Clear", "Primrose"])
  expect notices(tab)
    == ["Canary", "Clear", "Kingfisher", "Clear"].map(inner => untried(inner, "Primrose"))
  expect clean_remarks(tab) == [kept_clean]
}

test "glass is said to keep colors clean once it has been tried with both" {
  tab = open_with(["Canary", "Lapis", "Kingfisher"])
  expect clean_remarks(tab) == []
  tab.click("Record a test of layers 2 and 3")
  file_slip(tab, yes_to: [:moved_alike])
  expect clean_remarks(tab) == [kept_clean] and notices(tab) == ["This wall sits quietly."]
}

test "nothing is said to be kept clean while a slip can't be read, and other remarks stay" {
  tab = open_with(["Canary", "Clear", "Kingfisher", "Clear", "Moonlight"])
  all_made = tab.texts(css(".remark"))
  expect all_made.has(kept_clean) and all_made.size > 1
  tab.store(:unsent, each("slips", "slips.unread"), "7")
  wait(1s)
  expect tab.texts(css(".remark")) == all_made.filter(remark => remark != kept_clean)
}

test "the wall remarks on colors that moved differently, and doesn't guess about untested ones" {
  tab = open_with(["Canary", "Moonlight"])
  expect tab.count(css(".remark")) == 0
  tab.click("Pin Clear")
  expect tab.texts(css(".remark")) == ["Moonlight and Clear moved differently when hot."]
}
