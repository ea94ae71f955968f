// A slip that she's still writing.
import time
import ./bars { Bar }
import ./slips { Slip }

// An answer is none until she has said yes or no.
pub data SlipDraft {
  partner: Bar?,
  day: time.Date?,
  moved_alike: Bool? = none,
  darkened: Bool? = none,
  cracked: Bool? = none,
  note: Text = "",
}

// Its slip, or none while anything but the note is missing.
pub fn SlipDraft.finished(self, bar: Bar) -> Slip? {
  claim (result is none)
    == (@partner is none
      or @day is none
      or @moved_alike is none
      or @darkened is none
      or @cracked is none)

  // The harm to avoid is a slip that says something that she didn't.
  claim if result is some(slip) {
    slip.first == bar
      and @partner == slip.second
      and @day == slip.day
      and @moved_alike == slip.moved_alike
      and @darkened == slip.darkened
      and @cracked == slip.cracked
  }

  Slip {
    first: bar,
    second: try @partner,
    day: try @day,
    moved_alike: try @moved_alike,
    darkened: try @darkened,
    cracked: try @cracked,
    note: @note.trim(),
  }
}
