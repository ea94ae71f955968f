// Where the browser keeps her slips. Only this file knows that they may be under two keys.
import storage
import ./saved_slips { Entry, SavedSlips }

// A slip takes a firing to replace, so they're kept in the area that outlasts a browser's crash.
live current = storage.slot("slips", SavedSlips {}, from_text: read_saved, area: :unsent)

// An earlier version read her slips all or none. If one was unreadable, its next save moved them
// all to this key. They still count, and nothing is added to them.
live older = storage.slot("slips.unread", SavedSlips {}, from_text: read_saved, area: :unsent)

// A slot starts afresh if its reader gives none, so this one never does.
fn read_saved(text: Str) -> SavedSlips? { SavedSlips.from_text(text) }

pub live slips = @older.value.slips + @current.value.slips
pub live unreadable = @older.value.unreadable + @current.value.unreadable
pub live is_unsaved = @current.has_failed or @older.has_failed

// Returns whether it was saved. If it wasn't, it still counts in this tab.
pub fn add(entry: Entry) -> Bool {
  @current.change(it => it.add(entry))
  not @current.has_failed
}

// Returns whether it was there.
pub fn remove(entry: Entry) -> Bool {
  @current.change(it => it.remove(entry)) or @older.change(it => it.remove(entry))
}

// A slot's next save includes the changes that failed.
pub fn save_again() {
  if @current.has_failed {
    @current.change(_ => {})
  }

  if @older.has_failed {
    @older.change(_ => {})
  }
}
