import ./slips { findings }

fn summary(one: Bar, other: Bar) -> Text {
  found = findings(studio_slips, one, other) else return "{other.name}: untried"
  "{other.name}: {if found.cracked { "cracked" } else if found.darkens { "darkens" } else { "fine" }}"
}

// The page tests rely on these.
test "the blues meet Canary in every way there is" {
  expect Bar.all.filter(bar => bar.hue == :blue).map(blue => summary(:canary, blue)) == [
    "cobalt: fine",
    "kingfisher: darkens",
    "delft: cracked",
    "forget_me_not: fine",
    "midnight: cracked",
    "lapis: fine",
    "moonlight: untried",
    "glacier: darkens",
    "thunderhead: untried",
  ]
}

test "clear has darkened with nothing, so it's safe to put between colors" {
  expect not studio_slips.any(slip => slip.darkened and slip.partner_of(:clear) is not none)
}

test "about half of the 1,770 pairs have been tried" { expect 700 < studio_slips.size < 1000 }

test "every slip has a note, and was fired before 2027" {
  expect studio_slips.all(slip => not slip.note.is_empty() and slip.day.year < 2027)
}
