// The wall of the piece that she's planning. It's kept in the browser, and changes can be undone.
import storage
import extra/undo
import widgets/toasts
import ./bars { Bar }
import ./facets { Candidate }
import ./logbook
import ./places { Gap, Place }
import ./saved_wall { SavedWall }
import ./wall

var history = undo.History<List<Bar>>.new()

// Where she's hunting. It names a position, so every change to the wall has to set it again.
pub var place = Place.outside

// The page used to keep the wall here, where a crash could take its latest changes.
live old_wall =
  storage.slot("wall", SavedWall {}, from_text: read_saved, on.outside_change: follow_old_wall())

// The old wall stands in until her first change. It isn't copied as the page opens, since that
// could overwrite a newer one that's about to come back from a crash.
live saved = storage.slot(
  "wall",
  @old_wall.value,
  from_text: read_saved,
  area: :unsent,
  on.outside_change: catch_up(),
)

fn follow_old_wall() {
  if @saved.found is none { catch_up() }
}

fn catch_up() {
  @history.clear()
  @place = :outside
}

// A slot starts afresh if its reader gives none, so this one never does.
fn read_saved(text: Str) -> SavedWall? { SavedWall.from_text(text) }

pub live layers = @saved.value.layers
pub live unreadable = @saved.value.unreadable
pub live is_unsaved = @saved.has_failed
pub live warnings = wall.warnings(logbook.slips, @layers)
pub live remarks = wall.remarks(logbook.slips, @layers, logbook.has_unreadable)
pub live can_undo = @history.can_undo()
pub live gap = Gap(@layers, @place)
pub live staying = @gap.staying()
pub live outside = Gap(@layers, :outside)

pub fn hunt_at(next: Place) { @place = next }

pub fn can_pin(bar: Bar) -> Bool { @gap.admits(bar) }

// After a replacement the place stays, so that she can try another.
pub fn pin(bar: Bar) {
  if can_pin(bar) {
    change_to(@gap.filled_with(bar), keeps_place: @place is :instead_of(_))
  }
}

pub fn pin_with_clear(bar: Bar) {
  if Candidate(logbook.slips, @gap, bar).needs_clear {
    change_to(wall.cased_in_clear(logbook.slips, @gap, bar))
  }
}

pub fn put_clear_outside() {
  if @outside.admits(:clear) { change_to(@outside.filled_with(:clear)) }
}

pub fn unpin(position: Int) {
  var rest = copy @layers
  _ = rest.remove(position)
  change_to(rest)
}

pub fn move_layer(from: Int, to: Int) {
  var moved = copy @layers
  bar = moved.remove(from)
  moved.insert(to, bar)
  change_to(moved)
}

pub fn put_clear_under(outer: Int) { change_to(wall.with_clear_under(@layers, outer)) }

pub fn start_over() { change_to([]) }

pub fn undo_change() {
  var earlier = copy @layers
  if @history.undo(edit earlier) { save(earlier) }
}

fn change_to(next: List<Bar>, keeps_place: Bool = false) {
  if next == @layers { return }
  @history.record(@layers)
  save(next, keeps_place)
}

// A tab that was frozen may not have heard of another's save. Then it only catches up.
fn save(next: List<Bar>, keeps_place: Bool = false) {
  seen = copy @layers
  was_current = @saved.change(it => {
    if it.layers != seen { return false }
    it.layers = copy next
    true
  })

  if not (was_current and keeps_place) { @place = :outside }
  if not was_current {
    toasts.show("Another tab had changed the wall, so that wasn’t done.", kind: :warning)
  }
}

pub fn save_again() {
  if @is_unsaved {
    @saved.change(_ => {})
  }
}

pub fn throw_away_unreadable() { @saved.change(it => it.unreadable = none) }
