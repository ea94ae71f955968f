// All the slips there are: the studio's, and those that she has written in this browser.
import widgets/toasts
import ./saved_slips { Entry }
import ./shoebox { studio_slips }
import ./slip_store

pub live slips = studio_slips + slip_store.slips

// A slip that can't be read may be about any pair, so while there is one, all praise is hedged.
pub live has_unreadable = not slip_store.unreadable.is_empty()

pub fn is_her_own(position: Int) -> Bool { position >= studio_slips.size }

pub fn file(entry: Entry) {
  is_saved = slip_store.add(entry)
  if is_saved and entry is :slip(_) { toasts.show("Filed {name_of(entry)}.", kind: :success) }
}

pub action throw_away(entry: Entry) {
  overlap if running

  if not slip_store.remove(entry) { return }
  if await toasts.show_with_button("Threw away {name_of(entry)}.", "Put it back") { file(entry) }
}

fn name_of(entry: Entry) -> Text {
  match entry {
    :slip(slip) => "the slip for {slip.first.title} and {slip.second.title}"
    :unreadable(_) => "the unreadable entry"
  }
}
