import test_tabs { BrowserTab, css, role, wait }
import time
import ./helpers { SlipQuestion, answer_slip, count_beside, file_slip, notices, open_with }
import ./saved_slips { SavedSlips }
import ./slips { Slip }

with test_tabs

test "filing a slip settles an untested pair, and outlasts a reload" {
  tab = open_with(["Canary", "Moonlight"])
  tab.click("Record a test of layers 1 and 2")
  file_slip(tab, yes_to: [:darkened])
  expect notices(tab) == ["Canary and Moonlight darken where they touch."]
  tab.reload()
  expect notices(tab) == ["Canary and Moonlight darken where they touch."]
  tab.click("Remove layer 2, Moonlight")
  tab.click("Blue")
  expect count_beside(tab, "Canary: Darkens where they touch") == 3
  expect count_beside(tab, "Canary: Never tried") == 1
}

test "a slip that's left half filled changes nothing, and the next one is blank" {
  tab = open_with(["Canary", "Moonlight"])
  tab.click("Record a test of layers 1 and 2")
  tab.click("Did it crack? Yes")
  tab.click("Cancel")
  expect notices(tab) == ["Canary and Moonlight have never been tried together."]
  tab.click("Record a test of layers 1 and 2")
  expect tab.count(css(".new-slip input:checked")) == 0
}

test "a slip needs a second bar, and a day that has come" {
  tab = open_with([])
  tab.click("Open Primrose")
  tab.click("Record a test")
  answer_slip(tab)
  tab.click("File the slip")
  tab.type("Melted with", "Lapis")
  tab.type("Fired on", "2999-01-01")
  tab.click("File the slip")
  tab.click("Cancel")
  expect tab.is_visible("Past pairings (0)")
}

test "her own slip can be thrown away and put back, and the studio's can't" {
  tab = open_with([])
  tab.click("Open Primrose")
  tab.click("Record a test")
  tab.type("Melted with", "Lapis")
  tab.type("Anything to remember", "Ping.")
  file_slip(tab, yes_to: [:cracked])
  expect tab.texts(css(".past .handwriting")) == ["Ping."] and tab.is_visible("Never tried (58)")
  expect tab.count(css(".tile-crack")) == 1 and tab.count(css(".tile-stain")) == 0
  tab.click("Throw away your slip with Lapis")
  expect tab.is_visible("Never tried (59)")
  tab.click("Put it back")
  expect tab.is_visible("Past pairings (1)") and tab.count(css(".discard")) == 1
  tab.visit("/?bar=canary")
  expect tab.count(css(".discard")) == 0
}

test "a good slip of her own doesn't lift a cracking warning" {
  tab = open_with(["Canary", "Midnight Ink"])
  tab.click("Open Canary")
  tab.click("Record a test")
  tab.type("Melted with", "Midnight Ink")
  file_slip(tab)
  expect tab.is_visible("Filed the slip for Canary and Midnight Ink.")
  tab.click("Close the form")
  expect notices(tab) == ["Canary and Midnight Ink cracked in testing."]
}

test "two tabs that each have a slip open both get theirs filed" {
  one = open_with(["Canary", "Moonlight", "Primrose"])
  other = open_with([])
  one.click("Record a test of layers 1 and 2")
  other.click("Record a test of layers 2 and 3")
  file_slip(one)
  file_slip(other)
  one.reload()
  expect notices(one) == ["Canary and Primrose have never been tried together."]
}

test "a slip that couldn't be saved isn't said to be filed" {
  tab = open_with(["Canary", "Moonlight"])
  tab.set_storage_full(true)
  tab.click("Record a test of layers 1 and 2")
  file_slip(tab)
  expect not tab.is_visible("Filed the slip for Canary and Moonlight.")
  expect tab.has_text(role(:alert), "couldn't be saved")
}

test "a slip keeps the day and the boxes that she filled in" {
  tab = open_with(["Lapis"])
  tab.click("Open Primrose")
  tab.click("Record a test")
  tab.type("Melted with", "Lapis")
  tab.type("Fired on", "2026-06-05")
  file_slip(tab, yes_to: [:moved_alike])
  expect tab.texts(css(".past td:nth-child(2)")) == ["Jun 5, 2026"]
  expect tab.texts(css("dialog .tags li")) == ["Sits quietly", "Moves alike"]
}

test "Back doesn't lose a slip that's half written" {
  tab = open_with([])
  tab.click("Open Primrose")
  tab.click("Record a test")
  tab.type("Anything to remember", "Pinged after nine days.")
  tab.back()
  expect tab.value("Anything to remember") == "Pinged after nine days."
}

type WayOut = escape | back | reload

const question = "Throw away this half-written slip?"

// Whether she was asked first. She says no where a test can, which it can't at a reload.
fn is_asked_at(tab: BrowserTab, way: WayOut) -> Bool {
  asked_before = tab.browser_messages().size
  match way {
    :escape => tab.press("escape")
    :back => tab.back()
    :reload => tab.reload()
  }

  wait(1s)
  if not tab.is_visible(question) { return tab.browser_messages().size > asked_before }
  tab.click("Keep writing")
  true
}

test "whatever she has entered on a slip, every way out asks first" {
  set_time_limit(120s)

  // A box has no text to type.
  entries = [
    ("Melted with", "Lapis"),
    ("Fired on", "2026-06-05"),
    ("Did they move alike? Yes", ""),
    ("Did they move alike? No", ""),
    ("Did they darken where they touched? Yes", ""),
    ("Did they darken where they touched? No", ""),
    ("Did it crack? Yes", ""),
    ("Did it crack? No", ""),
    ("Anything to remember", "Ping."),
  ]

  tab = open_with([])
  for (field, text) in entries {
    tab.click("Open Primrose")
    tab.click("Record a test")
    expect tab.count(css(".new-slip :is(input, select, textarea)")) == entries.size
    if text.is_empty() { tab.click(field) } else { tab.type(field, text) }
    for way in WayOut.all {
      expect tab.count(css(".new-slip")) == 1
      expect (field, way, is_asked_at(tab, way)) == (field, way, true)
    }

    tab.click("Close the form")
  }
}

test "no way out asks about a slip that's blank or filed" {
  set_time_limit(120s)
  tab = open_with([])
  for way in WayOut.all {
    for is_filed in [false, true] {
      tab.visit("/")
      tab.click("Open Primrose")
      tab.click("Record a test")
      if is_filed {
        tab.type("Melted with", "Lapis")
        file_slip(tab)
      }

      expect not is_asked_at(tab, way) and tab.count(css(".new-slip")) == 0
    }
  }
}

test "no number of Escapes loses a slip, until she says to throw it away" {
  tab = open_with([])
  tab.click("Open Primrose")
  tab.click("Record a test")
  tab.click("Did it crack? Yes")
  for _ in 0..4 { tab.press("escape") }
  expect tab.is_checked("Did it crack? Yes")
  tab.press("escape")
  tab.click("Throw it away")
  expect tab.count(css(".new-slip")) == 0 and tab.is_visible("Past pairings (0)")
}

test "the browser asks before a reload loses a slip that couldn't be saved" {
  tab = open_with(["Canary", "Moonlight"])
  tab.set_storage_full(true)
  tab.click("Record a test of layers 1 and 2")
  file_slip(tab, yes_to: [:cracked])
  tab.reload()
  expect tab.browser_messages() == ["Leave site?"]
}

test "Enter on the box for a crack doesn't file a slip that says there was none" {
  tab = open_with(["Canary", "Moonlight"])
  tab.click("Record a test of layers 1 and 2")
  answer_slip(tab)
  tab.press_in("Did it crack? Yes", "enter")
  expect notices(tab) == ["Canary and Moonlight have never been tried together."]
}

test "Enter files a slip from its note and from no field before it" {
  tab = open_with(["Canary", "Moonlight"])
  tab.click("Record a test of layers 1 and 2")
  answer_slip(tab)
  for field in ["Melted with", "Fired on"] {
    tab.press_in(field, "enter")
    expect (field, tab.stored(:unsent, "slips")) == (field, none)
  }

  for asked in SlipQuestion.all {
    for box in ["{asked.wording} No", "{asked.wording} Yes"] {
      tab.press_in(box, "enter")
      expect tab.stored(:unsent, "slips") is none
      tab.press_in(box, "space")
      expect tab.is_checked(box)
    }
  }

  tab.press_in("Anything to remember", "enter")
  expect notices(tab).first() == "Canary and Moonlight cracked in testing."
}

fn marked_missing(tab: BrowserTab) -> List<Text> {
  tab.texts(css(".question:has([role=alert]) span"))
}

test "a slip that's filed untouched doesn't pass for a clean test" {
  tab = open_with(["Canary", "Moonlight"])
  tab.click("Record a test of layers 1 and 2")
  tab.click("File the slip")
  expect notices(tab) == ["Canary and Moonlight have never been tried together."]
  expect tab.stored(:unsent, "slips") is none and tab.count(css(".new-slip")) == 1

  tab.click("Did it crack? No")
  tab.click("File the slip")
  expect notices(tab) == ["Canary and Moonlight have never been tried together."]
  expect marked_missing(tab) == ["Did they move alike?", "Did they darken where they touched?"]
  expect is_asked_at(tab, :escape)

  answer_slip(tab)
  expect marked_missing(tab).is_empty()
  tab.click("File the slip")
  expect notices(tab) == ["This wall sits quietly."]
}

test "however she answers, the slip is filed as written or kept with its gaps marked" {
  set_time_limit(120s)
  words = [each("", "Yes", "No"), each("", "Yes", "No"), each("", "Yes", "No")]
  tab = open_with(["Canary", "Moonlight"])
  tab.click("Record a test of layers 1 and 2")
  tab.type("Fired on", "2026-06-05")
  tab.type("Anything to remember", "Ping.")
  var boxes = List<Text>(), gaps = List<Text>()
  for at, asked in SlipQuestion.all {
    if words[at].is_empty() {
      gaps.push(asked.wording)
    } else {
      boxes.push("{asked.wording} {words[at]}")
    }
  }

  for box in boxes { tab.click(box) }
  expect marked_missing(tab).is_empty()
  tab.click("File the slip")
  expect marked_missing(tab) == gaps
  saved = tab.stored(:unsent, "slips")
  if gaps.is_empty() {
    expect SavedSlips.from_text(saved else "").slips == [
      Slip {
        first: :canary,
        second: :moonlight,
        day: time.Date { year: 2026, month: 6, day: 5 },
        moved_alike: words[0] == "Yes",
        darkened: words[1] == "Yes",
        cracked: words[2] == "Yes",
        note: "Ping.",
      },
    ]
  } else {
    expect saved is none and tab.is_focused(css("[aria-label=\"{gaps[0]}\"]"))
    expect boxes.all(box => tab.is_checked(box))
    expect tab.count(css(".new-slip input:checked")) == boxes.size
    expect tab.value("Fired on") == "2026-06-05" and tab.value("Anything to remember") == "Ping."
  }
}

test "Enter marks a slip's missing answers, even if its second bar is missing too" {
  tab = open_with([])
  tab.click("Open Primrose")
  tab.click("Record a test")
  tab.press_in("Anything to remember", "enter")
  expect marked_missing(tab).size == 3

  // Trying to file it hasn't begun it.
  expect not is_asked_at(tab, :escape) and tab.count(css(".new-slip")) == 0
}
