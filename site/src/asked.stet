// Her ticks, as she looks from place to place in a wall. Choosing a place only sets ticks aside.
import ./bars { Bar }
import ./facets { Facet, Ticks }

// `ticks` includes those that are set aside. `layers` is the wall, and `staying` is what would stay
// of it at the place.
pub data Asked { ticks: Ticks, layers: List<Bar>, staying: List<Bar> }

pub fn Asked.new() -> Asked { Asked { ticks: Ticks(), layers: [], staying: [] } }

pub fn Asked.showing(self) -> Ticks { @ticks.fitted_to(@staying) }

// In a wall that has changed, the ticks go on from those that were showing.
pub fn Asked.at(self, layers: [Bar], staying: [Bar]) -> Asked {
  ticks = if layers == @layers { @ticks } else { @showing().fitted_to(staying) }
  Asked { ticks, layers, staying }
}

// So they do when she ticks or unticks a behavior.
pub fn Asked.ticking(self, facet: Facet, is_ticked: Bool) -> Asked {
  before = if facet is :against(_, _) { @showing() } else { @ticks }
  Asked { ..self, ticks: if is_ticked { before.choosing(facet) } else { before.without(facet) } }
}
