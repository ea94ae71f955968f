// Her ticks: what ticking a box does, which bars the ticks leave, and which ticks show at a place.
import ./bars { Bar }
import ./facets { Behavior, Candidate, Facet, subjects }
import ./places { Gap, Place }
import ./wall { bars_in }

// The facets that are chosen, of which no two are rivals.
pub type Ticks { pub readonly facets: List<Facet> }
  claim every one in @facets {
    every other in @facets { one == other or not are_rivals(one, other) }
  }

pub fn Ticks.new() -> Ticks { Ticks { facets: [] } }

pub fn Ticks.choosing(self, facet: Facet) -> Ticks {
  if @facets.has(facet) { return self }
  Ticks { facets: @facets.filter(other => not are_rivals(other, facet)) + [facet] }
}

pub fn Ticks.without(self, facet: Facet) -> Ticks {
  Ticks { facets: @facets.filter(other => other != facet) }
}

// Drops the ticks whose boxes this wall doesn't offer, so that nothing filters out of sight. A lone
// color's line is the whole wall's, so its ticks move there.
pub fn Ticks.fitted_to(self, layers: [Bar]) -> Ticks {
  ticks = if bars_in(layers) is [lone] { @extended_to_wall(lone) } else { self }
  offered = subjects(layers)
  Ticks {
    facets: ticks.facets.filter(facet => if facet.subject() is some(subject) {
      offered.has(subject)
    } else {
      true
    }),
  }
}

// Also asks of the whole wall whatever is ticked for one color.
fn Ticks.extended_to_wall(self, color: Bar) -> Ticks {
  claim every facet: Facet {
    result.facets.has(facet)
      == ((facet is :against(:whole_wall, asked) and @facets.has(:against(:layer(color), asked)))
        or (@facets.has(facet) and not any other: Behavior {
          @facets.has(:against(:layer(color), other))
            and are_rivals(:against(:whole_wall, other), facet)
        }))
  }

  added = Behavior.all
    .filter(behavior => @facets.has(:against(:layer(color), behavior)))
    .map(behavior => Facet.against(:whole_wall, behavior))
  Ticks { facets: @facets.filter(facet => not added.any(it => are_rivals(it, facet))) + added }
}

// A bar has to fit each tick, or else another that's under the same trait.
pub fn Ticks.admits(self, candidate: Candidate) -> Bool {
  @facets.all(
    facet => candidate.fits(facet)
      or @facets.any(other => share_a_trait(other, facet) and candidate.fits(other))
  )
}

pub fn Ticks.matching(self, candidates: [Candidate]) -> List<Candidate> {
  candidates.filter(candidate => @admits(candidate))
}

// The number that's written beside a facet.
pub fn Ticks.count_for(self, candidates: [Candidate], facet: Facet) -> Int {
  claim result == @choosing(facet).matching(candidates).size
  claim if @facets.has(facet) { result == @matching(candidates).size }

  chosen = @choosing(facet)
  candidates.count(candidate => chosen.admits(candidate))
}

fn share_a_trait(one: Facet, other: Facet) -> Bool {
  match one {
    :hue(_) => other is :hue(_)
    :opacity(_) => other is :opacity(_)
    :stiffness(_) => other is :stiffness(_)
    :reheating(_) => other is :reheating(_)
    :against(_, _) | :needs_clear => false
  }
}

// Rivals answer the same question about behavior, so ticking one unticks the other. How a bar moves
// is a question apart from what trouble it gives.
fn are_rivals(one: Facet, other: Facet) -> Bool {
  one.subject() is some(subject)
    and other.subject() == subject
    and (one is :against(_, :moves_alike)) == (other is :against(_, :moves_alike))
}

// Her ticks as she looks from place to place in one wall. Choosing a place only sets ticks aside,
// so `remembered` has both those and the ones that are showing. `staying` is what would stay of the
// wall's `layers` at her place.
pub data Asked { remembered: Ticks, layers: List<Bar>, staying: List<Bar> }

pub fn Asked.new() -> Asked { Asked { remembered: Ticks(), layers: [], staying: [] } }

pub fn Asked.showing(self) -> Ticks { @remembered.fitted_to(@staying) }

// A change to the wall forgets the ticks that were set aside.
pub fn Asked.at(self, layers: [Bar], place: Place) -> Asked {
  require place.is_in(layers)

  staying = Gap(layers, place).staying()
  remembered = if layers == @layers { @remembered } else { @showing().fitted_to(staying) }
  Asked { remembered, layers, staying }
}

// Ticking or unticking a behavior forgets the ticks that were set aside, and a trait doesn't.
pub fn Asked.ticking(self, facet: Facet, is_ticked: Bool) -> Asked {
  before = if facet.subject() is none { @remembered } else { @showing() }
  Asked {
    ..self,
    remembered: if is_ticked { before.choosing(facet) } else { before.without(facet) },
  }
}
