// What she's looking for, and the bars that answer to it.
import text_search
import unicode
import ./facets { Facet, Ticks, shelf }
import ./piece
import ./logbook

pub var search = ""
var chosen = Ticks()
pub live ticks = @chosen.fitted_to(piece.staying)

// A tick that went with its layer shouldn't surprise her by coming back.
task forget_dropped_ticks {
  restart on piece.staying

  @chosen = @ticks
}

// The list and the counts both start from `named`, so the counts allow for the search.
live candidates = shelf(logbook.slips, piece.gap)
live sought = search_key(@search)
live named = @candidates.filter(it => search_key(it.bar.title).contains(@sought))
pub live shown = @ticks.matching(@named)
pub live is_narrowed = not @ticks.facets.is_empty() or not @search.is_empty()

// A search goes by letters and digits alone, whatever their case and accents.
fn search_key(text: Str) -> Text {
  var kept = ""
  for character in text_search.fold(text).chars {
    if unicode.is_letter(character) or unicode.is_digit(character) { kept.push_char(character) }
  }

  kept
}

pub fn count_for(facet: Facet) -> Int { @ticks.count_for(@named, facet) }

pub fn tick(facet: Facet, is_ticked: Bool) {
  @chosen = if is_ticked { @ticks.choosing(facet) } else { @ticks.without(facet) }
}

pub fn search_for(text: Str) { @search = text }

pub fn show_all() {
  @search = ""
  @chosen = Ticks()
}
