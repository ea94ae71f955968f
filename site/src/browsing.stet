// What she's looking for, and the bars that answer to it.
import text_search
import unicode
import ./asked { Asked }
import ./facets { Facet, shelf }
import ./piece
import ./logbook

pub var search = ""
var chosen = Asked()
live here = @chosen.at(piece.layers, piece.staying)
pub live ticks = @here.showing()

// The next change to the wall goes by the ticks that are showing now.
task follow_the_wall {
  restart on piece.layers, piece.staying

  @chosen = @here
}

// The list and the counts both start from `named`, so the counts allow for the search.
live candidates = shelf(logbook.slips, piece.gap)
live sought = search_key(@search)
live named = @candidates.filter(it => search_key(it.bar.title).contains(@sought))
pub live shown = @ticks.matching(@named)
pub live is_narrowed = not @ticks.facets.is_empty() or not @search.is_empty()

// A search goes by letters and digits alone, whatever their case and accents.
fn search_key(text: Str) -> Text {
  var kept = ""
  for character in text_search.fold(text).chars {
    if unicode.is_letter(character) or unicode.is_digit(character) { kept.push_char(character) }
  }

  kept
}

pub fn count_for(facet: Facet) -> Int { @ticks.count_for(@named, facet) }

pub fn tick(facet: Facet, is_ticked: Bool) { @chosen = @here.ticking(facet, is_ticked) }

pub fn search_for(text: Str) { @search = text }

pub fn show_all() {
  @search = ""
  @chosen = Asked()
}
