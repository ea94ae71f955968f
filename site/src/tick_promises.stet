// What ticking a box does, and which bars the ticks leave.
import ./bars { Bar }
import ./facet_promises { belongs_under, each_facet_picks_its_bars }
import ./facets { Candidate, Facet, Subject, shelf }
import ./places { Gap }
import ./slips { Slip }
import ./ticks { Ticks }

pub type Question = hue | opacity | stiffness | reheating | movement(Subject) | trouble(Subject)

pub spec fn question_of(facet: Facet) -> Question {
  match facet {
    :hue(_) => :hue
    :opacity(_) => :opacity
    :stiffness(_) => :stiffness
    :reheating(_) => :reheating
    :against(subject, :moves_alike) => :movement(subject)
    :against(subject, _) => :trouble(subject)
    :needs_clear => :trouble(:whole_wall)
  }
}

pub spec fn is_trait(facet: Facet) -> Bool {
  question_of(facet) is :hue | :opacity | :stiffness | :reheating
}

// Ticking a behavior unticks just the other answers to its question. Ticking a trait's box unticks
// nothing, and unticking any box leaves the rest.
pub proof fn a_tick_changes_only_its_question(ticks: Ticks, facet: Facet, other: Facet) {
  spec is_replaced = not is_trait(facet) and question_of(other) == question_of(facet)
  claim ticks.choosing(facet).facets.has(other)
    == (other == facet or (ticks.facets.has(other) and not is_replaced))
  claim ticks.without(facet).facets.has(other) == (ticks.facets.has(other) and other != facet)
}

// Under each trait that has a tick, the bar's own answer is ticked, and it belongs under every
// behavior that's ticked.
pub spec fn is_asked_for(ticks: Ticks, slips: [Slip], gap: Gap, bar: Bar) -> Bool {
  every facet in ticks.facets {
    match facet {
      :hue(_) => ticks.facets.has(:hue(bar.hue))
      :opacity(_) => ticks.facets.has(:opacity(bar.opacity))
      :stiffness(_) => ticks.facets.has(:stiffness(bar.stiffness))
      :reheating(_) => ticks.facets.has(:reheating(bar.reheating))
      :against(_, _) | :needs_clear => belongs_under(facet, slips, gap, bar)
    }
  }
}

// Of the bars that a search by name leaves, the catalog lists just those that she has asked for.
pub proof fn the_list_is_right(slips: [Slip], gap: Gap, named: [Candidate], ticks: Ticks) {
  require every candidate in named { shelf(slips, gap).has(candidate) }
  claim ticks.matching(named) == named.filter(it => is_asked_for(ticks, slips, gap, it.bar))

  prove every candidate in named {
    every facet in ticks.facets {
      candidate.fits(facet) == belongs_under(facet, slips, gap, candidate.bar)
    }
  } by {
    each_facet_picks_its_bars(slips, gap, facet, candidate.bar)
  }
}

// The harm to avoid is losing a blue by also asking for teal.
pub proof fn another_answer_loses_no_bar(named: [Candidate], ticks: Ticks, facet: Facet) {
  require is_trait(facet)
  require any ticked in ticks.facets { question_of(ticked) == question_of(facet) }
  claim every candidate in ticks.matching(named) {
    ticks.choosing(facet).matching(named).has(candidate)
  }
}

// The harm to avoid is a bar that fights with her wall, and is let in by its hue.
pub proof fn no_trait_excuses_a_behavior(
  slips: [Slip],
  gap: Gap,
  named: [Candidate],
  ticks: Ticks,
  facet: Facet,
  bar: Bar,
) {
  require not is_trait(facet) and ticks.facets.has(facet)
  require ticks.matching(named).has(Candidate(slips, gap, bar))
  claim belongs_under(facet, slips, gap, bar)

  each_facet_picks_its_bars(slips, gap, facet, bar)
}

// A trait's box can be ticked before or after any other box.
pub proof fn the_order_of_ticks_makes_no_difference(
  named: [Candidate],
  ticks: Ticks,
  facet: Facet,
  other: Facet,
) {
  require is_trait(facet)

  spec one_way = ticks.choosing(facet).choosing(other)
  spec other_way = ticks.choosing(other).choosing(facet)
  claim one_way.matching(named) == other_way.matching(named)

  prove every ticked: Facet { one_way.facets.has(ticked) == other_way.facets.has(ticked) } by {
    a_tick_changes_only_its_question(ticks, facet, ticked)  // One order starts here.
    a_tick_changes_only_its_question(ticks.choosing(facet), other, ticked)
    a_tick_changes_only_its_question(ticks, other, ticked)  // The other starts here.
    a_tick_changes_only_its_question(ticks.choosing(other), facet, ticked)  // The other ends here.
  }

  the_same_ticks_list_the_same_bars(named, one_way, other_way)
}

pub proof fn the_same_ticks_list_the_same_bars(named: [Candidate], one: Ticks, other: Ticks) {
  require every facet: Facet { one.facets.has(facet) == other.facets.has(facet) }
  claim one.matching(named) == other.matching(named)

  filter_same(named, it => one.admits(it), it => other.admits(it))
}
