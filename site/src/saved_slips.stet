// Her own slips, as the browser keeps them. What's saved may have been damaged, or written by
// another version of the page, and then each slip is read by itself.
import json { Json }
import ./slips { Slip }

// `unreadable` has the text of each entry that isn't a slip. It may be the only record of a firing,
// so it's saved along with the rest.
pub data SavedSlips { slips: List<Slip> = [], unreadable: List<Text> = [] }
pub SavedSlips is Json { is_saved = true }

// One thing that's saved among her slips.
pub type Entry = slip(Slip) | unreadable(Text)

pub fn SavedSlips.add(edit self, entry: Entry) {
  match entry {
    :slip(slip) => @slips.push(slip)
    :unreadable(text) => @unreadable.push(text)
  }
}

// Returns whether it was there.
pub fn SavedSlips.remove(edit self, entry: Entry) -> Bool {
  match entry {
    :slip(slip) => remove_one(edit @slips, slip)
    :unreadable(text) => remove_one(edit @unreadable, text)
  }
}

// The same JSON, with its slips not yet read.
data Envelope { slips: List<json.RawJson> = [], unreadable: List<Text> = [] }
Envelope is Json

// A slip's answers without their defaults, by which one that's missing would be read as a no.
data Answers { moved_alike: Bool, darkened: Bool, cracked: Bool }
Answers is Json

// What couldn't be read before is tried again, since this version of the page may know its bars.
pub fn SavedSlips.from_text(text: Str) -> SavedSlips {
  if read_own_text(text) is some(whole) { return whole }
  envelope = read_strictly<Envelope>(text) else return read_each(salvage(text))
  read_each((envelope.slips.map(entry => entry.json()) + envelope.unreadable).flat_map(salvage))
}

// Every slip that the page has saved means what it did.
pub proof fn reads_back(saved: SavedSlips) {
  require saved.unreadable.is_empty()
  claim SavedSlips.from_text(json.encode(saved)) == saved
}

// Nearly all text is just as the page wrote it, and reading that in one piece is quicker than slip
// by slip. It's also what `reads_back` is proved from, and how stet sees that the saved type is
// still read. It's safe because the page writes every answer.
fn read_own_text(text: Str) -> SavedSlips? {
  whole = try read_strictly<SavedSlips>(text)
  if whole.unreadable.is_empty() and json.encode(whole) == text { whole } else { none }
}

// Splits text, which needn't be JSON, into the whole slips in it and one entry for all the rest.
// That has "…" in place of each slip.
fn salvage(text: Str) -> List<Text> {
  if read_slip(text) is not none { return [text] }
  var entries = List<Text>(), rest = "", done = 0
  for start, byte in text.bytes {
    if byte != '{' or start < done { continue }
    object = leading_object(text[start..]) else continue
    if read_slip(object) is not none {
      entries.push(object)
      rest.add("{text[done..start]}…")
      done = start + object.size
    }
  }

  entries.push(rest + text[done..])
  entries
}

// From the brace that `text` starts with to the one that closes it. A slip has no object inside it.
fn leading_object(text: Str) -> Str? {
  var is_quoted = false, is_escaped = false
  for at in 1..text.size {
    match text[at] {
      _ if is_escaped => is_escaped = false
      '\\' => is_escaped = true
      '"' => is_quoted = not is_quoted
      '{' if not is_quoted => return none
      '}' if not is_quoted => return text[..=at]
      else => {}
    }
  }

  none
}

fn read_strictly<T: Json + Owned>(text: Str) -> T? {
  json.decode_strict<T>(text) catch _ { return none }
}

// The harm to avoid is an answer that isn't there passing for a no.
spec fn records(entry: Str, slip: Slip) -> Bool {
  json.means(entry, slip) and any answers: Answers { json.means(entry, answers) }
}

fn read_slip(entry: Str) -> Slip? {
  claim every slip: Slip { (result == slip) == records(entry, slip) }

  if json.try_decode<Answers>(entry) is none { return none }
  json.try_decode<Slip>(entry)
}

fn read_each(entries: [Text]) -> SavedSlips {
  // A slip that can be read counts, whatever lies beside it.
  claim every entry in entries {
    every slip: Slip {
      if records(entry, slip) { result.slips.has(slip) }
    }
  }

  // No slip is made up, and no entry is dropped.
  claim every slip in result.slips {
    any entry in entries { records(entry, slip) }
  }

  claim every entry in entries {
    result.unreadable.has(entry) or any slip in result.slips { records(entry, slip) }
  }

  claim result.slips.size + result.unreadable.size == entries.size

  var saved = SavedSlips {}
  for entry in entries {
    if read_slip(entry) is some(slip) {
      saved.slips.push(slip)
    } else {
      saved.unreadable.push(entry)
    }
  }

  saved
}

// Two firings can give slips that are alike, and throwing one away leaves the other.
fn remove_one<T: Equal + Copy>(edit entries: List<T>, entry: T) -> Bool {
  claim result == (old entries).has(entry)
  claim if result {
    is_permutation(entries + [entry], old entries)
  } else {
    identical(entries, old entries)
  }

  position = entries.find(entry) else return false
  _ = entries.remove(position)
  true
}
