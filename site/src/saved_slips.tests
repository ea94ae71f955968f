import time

const crack_text = `{"first":"canary","second":"cobalt","day":"2026-06-05","cracked":true}`

const crack = Slip {
  first: :canary,
  second: :cobalt,
  day: time.Date { year: 2026, month: 6, day: 5 },
  cracked: true,
}

test "an entry that isn't a slip is kept, and so are the slips on both sides of it" {
  damaged = each(
    `{"first":"canary","second":"unobtainium","day":"2026-06-05"}`,
    `{"first":"canary","second":"canary","day":"2026-06-05"}`,
    `{"first":"canary","second":"lapis","day":"2026-02-30"}`,
    `{"first":"canary","second":"lapis","day":"2026-06-05","cracked":"yes"}`,
    `{"first":"canary"}`,
    `null`,
    `[7]`,
  )

  saved = SavedSlips.from_text("\{\"slips\":[{crack_text},{damaged},{crack_text}]}")
  expect saved == SavedSlips { slips: [crack, crack], unreadable: [damaged] }
  expect SavedSlips.from_text(json.encode(saved)) == saved
}

test "text that isn't a list of slips is kept whole" {
  damaged = each("", "null", "[]", `{"slips":7}`, `{"slips":[{"first":"can`)
  saved = SavedSlips.from_text(damaged)
  expect saved == SavedSlips { unreadable: [damaged] }
  expect SavedSlips.from_text(json.encode(saved)) == saved
}

test "a slip that another version of the page couldn't read counts again" {
  expect SavedSlips.from_text(json.encode(SavedSlips { unreadable: [crack_text] }))
    == SavedSlips { slips: [crack] }
}

test "any slips read back as they were saved" (slips: List<Slip>) {
  saved = SavedSlips { slips }
  expect SavedSlips.from_text(json.encode(saved)) == saved
}
