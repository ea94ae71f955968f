// All the slips there are: the studio's, and those that she has written in this browser.
import storage
import widgets/toasts
import ./facets { Behavior }
import ./saved_slips { SavedSlips, remove_one }
import ./shoebox { studio_slips }
import ./slips { Slip }

// A slip takes a firing to replace, so they're kept in the area that outlasts a browser's crash.
live saved = storage.slot("slips", SavedSlips {}, from_text: read_saved, area: :unsent)

// The page used to read her slips all or none. If one was unreadable, the next save moved them all
// to this key.
live set_aside = storage.slot("slips.unread", SavedSlips {}, from_text: read_saved, area: :unsent)

// A slot starts afresh if its reader gives none, so this one never does.
fn read_saved(text: Str) -> SavedSlips? { SavedSlips.from_text(text) }

pub live slips = studio_slips + @set_aside.value.slips + @saved.value.slips
pub live unreadable = @set_aside.value.unreadable + @saved.value.unreadable
pub live is_unsaved = @saved.has_failed or @set_aside.has_failed

// A slip that can't be read may contradict any praise.
pub fn label_for(behavior: Behavior) -> Text {
  match behavior {
    :quiet if not @unreadable.is_empty() => "Quiet by readable slips"
    :moves_alike if not @unreadable.is_empty() => "Alike by readable slips"
    :needs_clear if not @unreadable.is_empty() => "Needs only clear by readable slips"
    else => behavior.label
  }
}

pub fn is_her_own(position: Int) -> Bool { position >= studio_slips.size }

pub fn file(slip: Slip) {
  @saved.change(it => it.slips.push(slip))
  if not @saved.has_failed {
    toasts.show("Filed the slip for {names_on(slip)}.", kind: :success)
  }
}

pub action throw_away(slip: Slip) {
  overlap if running

  was_there = @saved.change(it => remove_one(edit it.slips, slip))
    or @set_aside.change(it => remove_one(edit it.slips, slip))
  if not was_there { return }
  if await toasts.show_with_button("Threw away the slip for {names_on(slip)}.", "Put it back") {
    file(slip)
  }
}

pub action throw_away_unreadable(entry: Text) {
  overlap if running

  was_there = @saved.change(it => remove_one(edit it.unreadable, entry))
    or @set_aside.change(it => remove_one(edit it.unreadable, entry))
  if not was_there { return }
  if await toasts.show_with_button("Threw away the unreadable entry.", "Put it back") {
    @saved.change(it => it.unreadable.push(entry))
  }
}

// A slot's next save includes the changes that failed.
pub fn save_again() {
  if @saved.has_failed {
    @saved.change(_ => {})
  }

  if @set_aside.has_failed {
    @set_aside.change(_ => {})
  }
}

fn names_on(slip: Slip) -> Text { "{slip.first.title} and {slip.second.title}" }
