import test_tabs { BrowserTab, css, in_row }
import ./helpers {
  alerts, clean_remarks, file_slip, notices, open_with, slip_text, slips_text, store_slips,
}
import ./saved_slips { SavedSlips }

with test_tabs

// By the studio's slips alone, Canary and Harbor Cobalt sit quietly.
const crack = slip_text("canary", "cobalt", yes_to: [:cracked])
const unknown_bar = slip_text("canary", "unobtainium")
const crack_warning = "Canary and Harbor Cobalt cracked in testing."

fn open_with_saved(text: Str) -> BrowserTab {
  tab = open_with(["Canary", "Harbor Cobalt"])
  tab.store(:unsent, "slips", text)
  tab.reload()
  tab
}

test "a saved slip that can't be read doesn't take her other slips with it" {
  expect notices(open_with_saved(slips_text([crack, unknown_bar]))) == [crack_warning]
}

test "filing a slip keeps both those that can be read and those that can't" {
  tab = open_with_saved(slips_text([unknown_bar, crack]))
  tab.click("Pin Primrose")
  tab.click("Record a test of layers 1 and 3")
  file_slip(tab)
  tab.reload()
  expect notices(tab)
    == [crack_warning, "Harbor Cobalt and Primrose have never been tried together."]
  expect SavedSlips.from_text(tab.stored(:unsent, "slips") else "").unreadable == [unknown_bar]
}

test "an alert counts what can't be read, and shows its text" {
  tab = open_with_saved(slips_text([unknown_bar, crack, "7"]))
  expect alerts(tab) == ["2 saved entries among your slips can’t be read."]
  tab.click("Show what was saved")
  expect tab.texts(css(".unreadable code")) == [unknown_bar, "7"]
  tab.click("Throw away unreadable entry 2")
  expect tab.texts(css(".unreadable code")) == [unknown_bar] and notices(tab) == [crack_warning]
}

test "no wall is said to sit quietly until she has thrown away what can't be read" {
  tab = open_with_saved(slips_text([crack.replace("2026-06-05", "last June")]))
  expect notices(tab) == ["No warning from the slips that can be read."]
  tab.click("Show what was saved")
  tab.click("Throw away unreadable entry 1")
  expect alerts(tab).is_empty() and notices(tab) == ["This wall sits quietly."]
  tab.click("Put it back")
  tab.reload()
  expect alerts(tab) == ["1 saved entry among your slips can’t be read."]
}

test "saved text that was cut short raises the alert, which outlasts the next save" {
  cut_short = slips_text([crack]).first_bytes(60)
  tab = open_with_saved(cut_short)
  tab.click("Pin Primrose")
  tab.click("Record a test of layers 1 and 3")
  file_slip(tab)
  tab.reload()
  expect notices(tab) == ["Harbor Cobalt and Primrose have never been tried together."]
  tab.click("Show what was saved")
  expect tab.texts(css(".unreadable code")) == [cut_short]
}

test "on a phone the alert shows with the wall's drawer shut, as soon as another tab saves" {
  tab = open_with([])
  tab.resize(360, 740)
  store_slips(tab, [crack, unknown_bar])
  tab.click("Show what was saved")
  expect alerts(tab).size == 1 and not tab.overflows_horizontally(css("html"))
}

test "throwing away one of two slips that are alike leaves the other, and what can't be read" {
  set_time_limit(120s)
  tab = open_with_saved(slips_text([unknown_bar, crack, crack]))
  tab.click("Open Canary")
  tab.click(css("tr:has(.discard) + tr .discard"))
  tab.visit("/?bar=canary")
  expect tab.count(css(".discard")) == 1
  tab.click("Close the form")
  expect notices(tab) == [crack_warning] and alerts(tab).size == 1
}

test "a double click throws away one unreadable entry, and not the one that takes its place" {
  tab = open_with_saved(slips_text(["7", "8"]))
  tab.click("Show what was saved")
  tab.double_click("Throw away unreadable entry 1")
  expect tab.texts(css(".unreadable code")) == ["8"]
}

test "a double click throws away one slip, and not the one that takes its place" {
  sound = slip_text("canary", "cobalt", day: "2026-06-06")
  tab = open_with_saved(slips_text([sound, crack]))
  tab.click("Open Canary")
  tab.double_click(in_row("Jun 6, 2026", css(".discard")))
  expect tab.count(css(".discard")) == 1
  tab.click("Close the form")
  expect notices(tab) == [crack_warning]
}

test "slips that an earlier version set aside count again, and can be thrown away" {
  set_time_limit(120s)
  tab = open_with_saved(slips_text([slip_text("lapis", "primrose", day: "2026-07-01")]))
  tab.store(:unsent, "slips.unread", slips_text([crack, unknown_bar]))
  tab.reload()
  expect notices(tab) == [crack_warning] and alerts(tab).size == 1
  tab.click("Show what was saved")
  tab.click("Throw away unreadable entry 1")
  tab.click("Open Canary")
  tab.click("Throw away your slip with Harbor Cobalt")
  tab.visit("/")
  expect notices(tab) == ["This wall sits quietly."]
  tab.click("Open Primrose")
  expect tab.texts(css(".partner b")) == ["Lapis"]
}

test "a crack that's saved under a damaged name raises the alert" {
  tab = open_with_saved(slips_text([crack]).replace(each("cracked", "slips"), "xxxxx"))
  expect notices(tab) != ["This wall sits quietly."] and alerts(tab).size == 1
}

test "a crack still counts when the saved text is cut short after it" {
  as_filed = crack.replace("true", `true,"note":""`)
  tab = open_with_saved(slips_text([as_filed, as_filed]).first_bytes(160))
  expect notices(tab) == [crack_warning] and alerts(tab).size == 1
}

test "a form doesn't say that a bar sits quietly while its crack can't be read" {
  set_time_limit(120s)
  tab = open_with_saved(slips_text([crack.replace("2026-06-05", "last June")]))
  tab.click("Remove layer 2, Harbor Cobalt")
  tab.click("Open Harbor Cobalt")
  expect tab.texts(css("dialog .tags li")) == ["Quiet by readable slips", "Alike by readable slips"]
}

const praise: List<Str> = ["sits quietly", "moves alike", "only needs clear", "keeps them clean"]

fn plain_praise(tab: BrowserTab) -> List<Str> {
  shown = tab.screen().lower_ascii()
  praise.filter(words => shown.contains(words) or tab.count(css("[aria-label*=\"{words}\" i]")) > 0)
}

test "anywhere on the page, there's plain praise just while every slip can be read" {
  set_time_limit(120s)
  tab = open_with(["Canary", "Clear"])
  tab.resize(each(1280, 360), 800)
  for address in ["/", "/?bar=cobalt", "/?bar=canary"] {
    tab.visit(address)
    store_slips(tab, [unknown_bar])
    expect plain_praise(tab) == []
    store_slips(tab, [])
    expect plain_praise(tab) == praise[..3]
  }
}

test "a wall that keeps two colors apart gets plain praise just while every slip can be read" {
  tab = open_with(["Canary", "Clear", "Kingfisher"])
  expect plain_praise(tab) == praise
  store_slips(tab, [unknown_bar])
  expect plain_praise(tab) == []
}

test "a slip that an earlier version saved with no box ticked is still a clean test" {
  pair = `"first":"canary","second":"moonlight","day":"2027-01-07"`
  unticked = `"moved_alike":false,"darkened":false,"cracked":false,"note":""`
  tab = open_with(["Canary", "Moonlight"])
  tab.store(:unsent, "slips", `{"slips":[{` + "{pair},{unticked}" + `}],"unreadable":[]}`)
  tab.reload()
  expect notices(tab) == ["This wall sits quietly."] and alerts(tab).is_empty()
}

const clean_test = `{"first":"canary","second":"lapis","day":"2026-06-05",`
  + `"moved_alike":true,"darkened":false,"cracked":false,"note":""}`

fn open_kept_apart(entry: Str) -> BrowserTab {
  tab = open_with(["Canary", "Clear", "Kingfisher"])
  store_slips(tab, [entry])
  tab.reload()
  tab
}

test "a saved slip that has lost an answer can't be read" {
  entry =
    clean_test.replace(each(`"moved_alike":true,`, `"darkened":false,`, `"cracked":false,`), "")
  tab = open_kept_apart(entry)
  expect alerts(tab) == ["1 saved entry among your slips can’t be read."]
  expect notices(tab) == ["No warning from the slips that can be read."]
  expect clean_remarks(tab) == []
  tab.click("Show what was saved")
  expect tab.texts(css(".unreadable code")) == [entry]
  tab.click("Throw away unreadable entry 1")
  expect notices(tab) == ["This wall sits quietly."] and clean_remarks(tab).size == 1
}

test "a saved slip that has lost only its note counts" {
  tab = open_kept_apart(clean_test.replace(`"cracked":false,"note":""`, `"cracked":true`))
  expect alerts(tab).is_empty() and clean_remarks(tab).size == 1
  tab.click("Pin Lapis")
  expect notices(tab).has("Canary and Lapis cracked in testing.")
}

test "a slip that's saved with spaces and in reverse order counts, unless it lacks an answer" {
  entry = `{ "note": "", "cracked": true, "darkened": false, "moved_alike": true, `
    + `"day": "2026-06-05", "second": "lapis", "first": "canary" }`
  tab = open_with(["Canary", "Lapis"])
  store_slips(tab, [entry])
  tab.reload()
  expect notices(tab) == ["Canary and Lapis cracked in testing."] and alerts(tab).is_empty()
  store_slips(tab, [entry.replace(`"cracked": true, `, "")])
  tab.reload()
  expect alerts(tab) == ["1 saved entry among your slips can’t be read."]
}
