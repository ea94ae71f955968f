// Where the browser keeps the wall. Only this file knows that an earlier version kept it elsewhere.
import storage
import ./bars { Bar }
import ./saved_wall { SavedWall }

// `on.outside_change` hears of a wall from another tab, or one that has come back from a crash.
pub helper wall_store(on.outside_change) {
  // An earlier version kept the wall here, where a crash could take its latest changes.
  live older =
    storage.slot("wall", SavedWall {}, from_text: read_saved, on.outside_change: follow_older())

  // The older wall stands in until her first change. It isn't copied as the page opens, since that
  // could overwrite a newer one that's about to come back from a crash.
  live current = storage.slot(
    "wall",
    @older.value,
    from_text: read_saved,
    area: :unsent,
    on.outside_change: on.outside_change(),
  )

  pub live layers = @current.value.layers
  pub live unreadable = @current.value.unreadable
  pub live is_unsaved = @current.has_failed

  fn follow_older() {
    if @current.found is none { on.outside_change() }
  }

  // A tab that was frozen may not have heard of another's save. Then it only catches up, and this
  // returns false.
  pub fn change_to(next: List<Bar>) -> Bool {
    seen = copy @layers
    @current.change(it => {
      if it.layers != seen { return false }
      it.layers = copy next
      true
    })
  }

  pub fn throw_away_unreadable() { @current.change(it => it.unreadable = none) }

  // A slot's next save includes the changes that failed.
  pub fn save_again() {
    if @is_unsaved {
      @current.change(_ => {})
    }
  }
}

// A slot starts afresh if its reader gives none, so this one never does.
fn read_saved(text: Str) -> SavedWall? { SavedWall.from_text(text) }
