import random { Rng }
import time
import ./bars { Bar }
import ./helpers { damaged_at, slip_text, slips_text }

const crack_text = slip_text("canary", "cobalt", yes_to: [:cracked])

const crack = Slip {
  first: :canary,
  second: :cobalt,
  day: time.Date { year: 2026, month: 6, day: 5 },
  cracked: true,
}

test "an entry that isn't a slip is kept, and so are the slips on both sides of it" {
  damaged = each(
    slip_text("canary", "unobtainium"),
    slip_text("canary", "canary"),
    slip_text("canary", "lapis", day: "2026-02-30"),
    crack_text.replace("true", `"yes"`),
    crack_text.replace("true", "null"),
    crack_text.replace("cracked", "crazed"),
    `{"first":"canary","second":"lapis","day":"2026-06-05"}`,
    `{"first":"canary"}`,
    `null`,
    `[7]`,
  )

  saved = SavedSlips.from_text(slips_text([crack_text, damaged, crack_text]))
  expect saved == SavedSlips { slips: [crack, crack], unreadable: [damaged] }
  expect SavedSlips.from_text(json.encode(saved)) == saved
}

test "text that isn't a list of slips is kept whole" {
  damaged = each("", "null", "[]", `{"slips":7}`, `{"slips":[{"first":"can`)
  saved = SavedSlips.from_text(damaged)
  expect saved == SavedSlips { unreadable: [damaged] }
  expect SavedSlips.from_text(json.encode(saved)) == saved
}

test "a slip that another version of the page couldn't read counts again" {
  expect SavedSlips.from_text(json.encode(SavedSlips { unreadable: [crack_text] }))
    == SavedSlips { slips: [crack] }
}

test "a slip that has all its answers counts, though another version added to it" {
  text = json.encode(SavedSlips { slips: [crack] }).replace(`"note"`, `"kiln":2,"note"`)
  expect SavedSlips.from_text(text) == SavedSlips { slips: [crack] }
}

test "a whole slip counts in damaged text, even if that was kept earlier, and the rest is shown" {
  cut_short = `{"slips":[` + json.encode(crack) + `,{"first":"lap`
  text = each(cut_short, json.encode(SavedSlips { unreadable: [cut_short] }))
  expect SavedSlips.from_text(text)
    == SavedSlips { slips: [crack], unreadable: [`{"slips":[…,{"first":"lap`] }
}

test "any slips read back as they were saved" (slips: List<Slip>) {
  saved = SavedSlips { slips }
  expect SavedSlips.from_text(json.encode(saved)) == saved
}

// `text`, with any of the white space that JSON allows on each side.
fn spaced(text: Str, edit rng: Rng) -> Text {
  gaps = ["", "", " ", "\t", "\n", "\r\n  "]
  "{gaps[rng.below(gaps.size)]}{text}{gaps[rng.below(gaps.size)]}"
}

// A JSON string in which some of the characters are written by their numbers.
fn respelled(text: Str, edit rng: Rng) -> Text {
  var inside = ""
  for character in text.chars {
    code = Int(character)
    if rng.below(4) > 0 {
      quoted = json.quote("{character}")
      inside.add(quoted[1..quoted.size - 1])
    } else if code < 0x10000 {
      inside.add("\\u{code.hex(4)}")
    } else {
      (high, low) = (0xD800 + (code - 0x10000) / 0x400, 0xDC00 + code % 0x400)
      inside.add("\\u{high.hex(4)}\\u{low.hex(4)}")
    }
  }

  "\"{inside}\""
}

// An object with these members in any order. Their values are JSON already.
fn shuffled_object(members: [(Text, Text)], edit rng: Rng) -> Text {
  var written = List<Text>()
  for (name, value) in members {
    quoted = respelled(name, edit rng)
    written.push("{spaced(quoted, edit rng)}:{spaced(value, edit rng)}")
  }

  rng.shuffle(edit written)
  spaced("\{{written.join(",")}}", edit rng)
}

fn respelled_slip(slip: Slip, edit rng: Rng) -> Text {
  var members: List<(Text, Text)> = [
    ("first", respelled(slip.first.name, edit rng)),
    ("second", respelled(slip.second.name, edit rng)),
    ("day", respelled("{slip.day}", edit rng)),
    ("moved_alike", "{slip.moved_alike}"),
    ("darkened", "{slip.darkened}"),
    ("cracked", "{slip.cracked}"),
  ]

  if not slip.note.is_empty() or rng.below(2) == 0 {
    members.push(("note", respelled(slip.note, edit rng)))
  }

  shuffled_object(members, edit rng)
}

test "any slips read back, however they're spaced, ordered and escaped" (
  slips: List<Slip>,
  seed: u32,
) {
  var rng = random.new(seed), entries = List<Text>()
  for slip in slips { entries.push(respelled_slip(slip, edit rng)) }
  var members: List<(Text, Text)> = [("slips", "[{entries.join(",")}]")]
  if rng.below(2) == 0 { members.push(("unreadable", "[ ]")) }
  expect SavedSlips.from_text(shuffled_object(members, edit rng)) == SavedSlips { slips }
}

fn outcomes(slips: [Slip]) -> List<(Bar, Bar, Bool, Bool, Bool)> {
  slips.map(it => (it.first, it.second, it.moved_alike, it.darkened, it.cracked))
}

test "unless damage is reported, every pair's outcome is as she recorded it" (slip: Slip, at: u16) {
  slips = [slip, crack]
  text = json.encode(SavedSlips { slips })
  for damaged in damaged_at(text, at % text.size) + [text.replace(":true", ":null")] {
    saved = SavedSlips.from_text(damaged)
    expect not saved.unreadable.is_empty() or outcomes(saved.slips) == outcomes(slips)
  }
}

test "damage costs only the slip that it touches, and makes none up" (slip: Slip, at: u16) {
  // A note may look like a slip, or like the end of one.
  slips = [Slip { ..crack, note: `"}, {\` + crack_text + `{` }, slip, crack]
  text = json.encode(SavedSlips { slips })
  for damaged in damaged_at(text, at % text.size) {
    saved = SavedSlips.from_text(damaged)
    expect slips.all(it => saved.slips.has(it) or not damaged.contains(json.encode(it)))
    var recorded = outcomes(slips)
    for outcome in outcomes(saved.slips) { expect remove_one(edit recorded, outcome) }
    expect SavedSlips.from_text(json.encode(saved)) == saved
  }
}

// Each member of a saved slip, or none where it has been lost. `kiln` is from another version.
data Members { moved_alike: Bool?, darkened: Bool?, cracked: Bool?, note: Text?, kiln: u8? }
Members is Json

test "wherever it's saved, a slip counts just if it has all three answers" (members: Members) {
  pair = `{"first":"canary","second":"cobalt","day":"2026-06-05"`
  entry = if json.encode(members) == `{}` {
    pair + `}`
  } else {
    pair + "," + json.encode(members)[1..]
  }

  whole = slips_text([entry])
  cut_short = `{"slips":[` + entry
  saved =
    SavedSlips.from_text(each(whole, cut_short, json.encode(SavedSlips { unreadable: [entry] })))
  if members is Members {
    moved_alike: some(moved_alike),
    darkened: some(darkened),
    cracked: some(cracked),
    ..,
  } {
    note = members.note else ""
    expect saved.slips == [Slip { ..crack, moved_alike, darkened, cracked, note }]
    expect saved.unreadable.all(text => not text.contains(entry))
  } else {
    expect saved.slips.is_empty() and saved.unreadable.size == 1
    expect saved.unreadable[0].contains(entry)
  }

  expect SavedSlips.from_text(json.encode(saved)) == saved
}
