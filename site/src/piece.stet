// The wall of the piece that she's planning. It's kept in the browser, and changes can be undone.
import extra/undo
import widgets/toasts
import ./bars { Bar }
import ./facets { Candidate }
import ./logbook
import ./places { Gap, Place }
import ./wall
import ./wall_store { wall_store }

var history = undo.History<List<Bar>>.new()

// Where she's hunting. It names a position, so every change to the wall has to set it again.
pub var place = Place.outside

live store = wall_store(on.outside_change: catch_up())
pub live layers = @store.layers
pub live unreadable = @store.unreadable
pub live is_unsaved = @store.is_unsaved
pub live warnings = wall.warnings(logbook.slips, @layers)
pub live remarks = wall.remarks(logbook.slips, @layers, logbook.has_unreadable)
pub live can_undo = @history.can_undo()
pub live gap = Gap(@layers, @place)
pub live staying = @gap.staying()

pub fn hunt_at(next: Place) { @place = next }

pub fn can_pin(bar: Bar) -> Bool { @gap.admits(bar) }

// After a replacement the place stays, so that she can try another.
pub fn pin(bar: Bar) {
  if can_pin(bar) {
    change_to(@gap.filled_with(bar), keeps_place: @place is :instead_of(_))
  }
}

pub fn pin_with_clear(bar: Bar) {
  if Candidate(logbook.slips, @gap, bar).needs_clear {
    change_to(wall.cased_in_clear(logbook.slips, @gap, bar))
  }
}

// A button for clear has a place of its own, wherever she's hunting.
pub fn put_clear_at(own_place: Place) {
  opening = Gap(@layers, own_place)
  if opening.admits(:clear) { change_to(opening.filled_with(:clear)) }
}

pub fn unpin(position: Int) {
  var rest = copy @layers
  _ = rest.remove(position)
  change_to(rest)
}

pub fn move_layer(from: Int, to: Int) {
  var moved = copy @layers
  bar = moved.remove(from)
  moved.insert(to, bar)
  change_to(moved)
}

pub fn start_over() { change_to([]) }

pub fn undo_change() {
  var earlier = copy @layers
  if @history.undo(edit earlier) { save(earlier) }
}

fn change_to(next: List<Bar>, keeps_place: Bool = false) {
  if next == @layers { return }
  @history.record(@layers)
  save(next, keeps_place)
}

fn save(next: List<Bar>, keeps_place: Bool = false) {
  was_current = @store.change_to(next)
  if not (was_current and keeps_place) { @place = :outside }
  if not was_current {
    toasts.show("Another tab had changed the wall, so that wasn’t done.", kind: :warning)
  }
}

// Her steps and her place were in the wall as this tab had it.
fn catch_up() {
  @history.clear()
  @place = :outside
}

pub fn save_again() { @store.save_again() }

pub fn throw_away_unreadable() { @store.throw_away_unreadable() }
