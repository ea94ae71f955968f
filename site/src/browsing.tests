import random
import test_tabs { open_tab }
import ./bars { Bar }
import ./helpers { bars_shown, count_beside }

with test_tabs

test "the four traits narrow the catalog together" {
  tab = open_tab("/")
  tab.click("Blue")
  expect tab.is_visible("9 of 60 bars")
  tab.click("Opal")
  expect bars_shown(tab) == ["Forget-Me-Not", "Glacier", "Thunderhead"]
  tab.click("Fades")
  expect bars_shown(tab) == ["Forget-Me-Not"]
  tab.click("Fades")
  tab.click("Firm")
  expect bars_shown(tab) == ["Glacier"]
}

test "a second hue joins the first, as its count said" {
  tab = open_tab("/")
  tab.click("Opaque")
  tab.click("Blue")
  expect count_beside(tab, "Red") == 5
  tab.click("Red")
  expect bars_shown(tab) == ["Pillar Box", "Oxblood", "Kiln Brick", "Delft", "Lapis"]
  expect tab.is_checked("Red") and tab.is_checked("Blue")
}

test "the counts allow for a search, and there's a way back from finding nothing" {
  tab = open_tab("/")
  tab.type("Find a bar by name", " SEA ")
  expect bars_shown(tab) == ["Sea Foam", "Sea Fog"]
  expect count_beside(tab, "Teal") == 1 and count_beside(tab, "Red") == 0
  tab.click("Red")
  expect tab.is_visible("No bar on the shelf is all of that. Untick a box, or show them all.")
  tab.click("Show all")
  expect bars_shown(tab).size == 60 and tab.value("Find a bar by name") == ""
}

test "a name is found without its punctuation" {
  tab = open_tab("/")
  tab.type("Find a bar by name", "robins egg")
  expect bars_shown(tab) == ["Robin's Egg"]
  expect count_beside(tab, "Teal") == 1 and count_beside(tab, "Blue") == 0
  for typed in ["forget me not", "FORGETMENOT"] {
    tab.type("Find a bar by name", typed)
    expect bars_shown(tab) == ["Forget-Me-Not"]
  }

  tab.type("Find a bar by name", "sea f")
  expect bars_shown(tab) == ["Sea Foam", "Sea Fog"]
  tab.type("Find a bar by name", "-")
  expect bars_shown(tab).size == 60
}

// What she might type between letters, or a phone's keyboard might put there.
const marks: List<Text> = ["", " ", "  ", "-", "'", ".", ", ", "_", "’", "ʼ", "–", "…", "\u{a0}"]

fn spelling(bar: Bar) -> List<u8> { bar.title.lower_ascii().bytes.filter(it => it is 'a'..='z') }

test "a name, or any run of it, is found by its letters, whatever their case or the marks between" {
  set_time_limit(120s)
  tab = open_tab("/")
  var rng = random.new(1)
  for bar in Bar.all {
    whole = spelling(bar)
    start = rng.below(whole.size - 2)
    for letters in [whole[..], whole[start..start + 3]] {
      var typed = ""
      for letter in letters.chunks(1) {
        typed.add([letter.lower_ascii(), letter.upper_ascii()][rng.below(2)].utf8_lossy())
        typed.add(marks[rng.below(marks.size)])
      }

      tab.type("Find a bar by name", typed)
      due = Bar.all.filter(it => spelling(it).contains(letters)).map(it => "{it.title}")
      expect (typed, bars_shown(tab)) == (typed, due)
    }
  }
}

test "marks alone leave every bar, but no letter or digit is passed over" {
  tab = open_tab("/")
  for typed in marks {
    tab.type("Find a bar by name", typed)
    expect (typed, bars_shown(tab).size) == (typed, 60)
  }

  for typed in ["7", "lapis 7", "青", "lapis я", "٣"] {
    tab.type("Find a bar by name", typed)
    expect (typed, bars_shown(tab).size) == (typed, 0)
  }

  tab.type("Find a bar by name", "Lápis")
  expect bars_shown(tab) == ["Lapis"]
}
