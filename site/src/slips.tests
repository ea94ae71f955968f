const day = time.Date { year: 2025, month: 3, day: 1 }
const sound = Slip { first: :canary, second: :lapis, day, moved_alike: true }

test "a pair with no slip has no findings, even if each bar has been tried with a third" {
  slips = [sound, Slip { ..sound, first: :cobalt }]
  expect findings(slips, :canary, :cobalt) is none
  expect findings([], :canary, :lapis) is none
}

test "a slip counts whichever bar is named first" {
  expect findings([sound], :lapis, :canary)
    == Findings { moves_alike: true, darkens: false, cracked: false }
}

test "a good slip doesn't cancel a bad one, before it or after it" {
  bad = Slip { first: :lapis, second: :canary, day, darkened: true, cracked: true }
  worst = Findings { moves_alike: false, darkens: true, cracked: true }
  expect findings([sound, bad], :canary, :lapis) == worst
  expect findings([bad, sound], :canary, :lapis) == worst
}
