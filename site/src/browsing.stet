// What she's looking for, and the bars that answer to it.
import text_search
import ./bars { Bar }
import ./facets { Candidate, Facet, Ticks }
import ./shoebox { studio_slips }

pub var search = ""
pub var ticks = Ticks()

// The list and the counts both start from `named`, so the counts allow for the search.
live candidates = Bar.all.map(bar => Candidate(studio_slips, [], bar))
live named = @candidates.filter(it => text_search.contains(it.bar.title, @search.trim()))
pub live shown = @ticks.matching(@named)
pub live is_narrowed = not @ticks.facets.is_empty() or not @search.is_empty()

pub fn count_for(facet: Facet) -> Int { @ticks.count_for(@named, facet) }

pub fn tick(facet: Facet, is_ticked: Bool) {
  @ticks = if is_ticked { @ticks.choosing(facet) } else { @ticks.without(facet) }
}

pub fn search_for(text: Str) { @search = text }

pub fn show_all() {
  @search = ""
  @ticks = Ticks()
}
