// Her own slips, as the browser keeps them. What's saved may have been damaged, or written by
// another version of the page, and then each slip is read by itself.
import json { Json }
import ./slips { Slip }

// `unreadable` has the text of each entry that isn't a slip. It may be the only record of a firing,
// so it's saved along with the rest.
pub data SavedSlips { slips: List<Slip> = [], unreadable: List<Text> = [] }
pub SavedSlips is Json { is_saved = true }

// The same JSON, with its slips not yet read.
data Envelope { slips: List<json.RawJson>, unreadable: List<Text> = [] }
Envelope is Json

// The parts of a slip that have defaults, without those defaults.
data Answers { moved_alike: Bool, darkened: Bool, cracked: Bool, note: Text }
Answers is Json

// Text that can't even be split into slips counts as one entry. What couldn't be read before is
// tried again, since this version of the page may know its bars.
pub fn SavedSlips.from_text(text: Str) -> SavedSlips {
  claim every saved: SavedSlips {
    if saved.unreadable.is_empty() and json.spells(text, saved) { result == saved }
  }

  if read_strictly<SavedSlips>(text) is some(whole) and whole.unreadable.is_empty() { return whole }

  envelope = read_strictly<Envelope>(text) else return read_each([text])
  read_each(envelope.slips.map(entry => entry.json()) + envelope.unreadable)
}

fn read_strictly<T: Json + Owned>(text: Str) -> T? {
  json.decode_strict<T>(text) catch _ { return none }
}

// A name that a slip doesn't have may be a damaged "cracked", unless every answer is there too.
spec fn records(entry: Str, slip: Slip) -> Bool {
  json.means(entry, slip)
    and (json.means_strictly(entry, slip) or any answers: Answers { json.means(entry, answers) })
}

fn read_slip(entry: Str) -> Slip? {
  claim every slip: Slip { (result == slip) == records(entry, slip) }

  slip = try json.try_decode<Slip>(entry)
  is_complete = json.try_decode<Answers>(entry) is not none
  if is_complete or read_strictly<Slip>(entry) == slip { slip } else { none }
}

fn read_each(entries: [Text]) -> SavedSlips {
  // A slip that can be read counts, whatever lies beside it.
  claim every entry in entries {
    every slip: Slip {
      if records(entry, slip) { result.slips.has(slip) }
    }
  }

  // No slip is made up, and no entry is dropped.
  claim every slip in result.slips {
    any entry in entries { records(entry, slip) }
  }

  claim every entry in entries {
    result.unreadable.has(entry) or any slip in result.slips { records(entry, slip) }
  }

  claim result.slips.size + result.unreadable.size == entries.size

  var saved = SavedSlips {}
  for entry in entries {
    if read_slip(entry) is some(slip) {
      saved.slips.push(slip)
    } else {
      saved.unreadable.push(entry)
    }
  }

  saved
}

// Two firings can give slips that are alike, and throwing one away leaves the other.
pub fn remove_one<T: Equal + Copy>(edit entries: List<T>, entry: T) -> Bool {
  claim result == (old entries).has(entry)
  claim if result {
    is_permutation(entries + [entry], old entries)
  } else {
    identical(entries, old entries)
  }

  position = entries.find(entry) else return false
  _ = entries.remove(position)
  true
}
