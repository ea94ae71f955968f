// What she's looking for, and the bars that answer to it.
import text_search
import unicode
import ./facets { Facet, shelf }
import ./piece
import ./logbook
import ./ticks { Asked }

pub var search = ""

// `last_asked` lags behind a change of wall or place, and `asked` is it brought up to date.
var last_asked = Asked()
live asked = @last_asked.at(piece.layers, piece.place)
live showing_ticks = @asked.showing()

// The next change to the wall goes by the ticks that are showing now.
task follow_the_wall {
  restart on piece.layers, piece.place

  @last_asked = @asked
}

// The list and the counts both start from `named`, so the counts allow for the search.
live candidates = shelf(logbook.slips, piece.gap)
live sought = search_key(@search)
live named = @candidates.filter(it => search_key(it.bar.title).contains(@sought))
pub live shown = @showing_ticks.matching(@named)
pub live is_narrowed = not @showing_ticks.facets.is_empty() or not @search.is_empty()

// A search goes by letters and digits alone, whatever their case and accents.
fn search_key(text: Str) -> Text {
  var kept = ""
  for character in text_search.fold(text).chars {
    if unicode.is_letter(character) or unicode.is_digit(character) { kept.push_char(character) }
  }

  kept
}

// A tick that's set aside doesn't count.
pub fn is_ticked(facet: Facet) -> Bool { @showing_ticks.facets.has(facet) }

pub fn count_for(facet: Facet) -> Int { @showing_ticks.count_for(@named, facet) }

pub fn tick(facet: Facet, is_on: Bool) { @last_asked = @asked.ticking(facet, is_on) }

pub fn search_for(text: Str) { @search = text }

pub fn show_all() {
  @search = ""
  @last_asked = Asked()
}
