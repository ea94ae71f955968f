// Which ticks show as the wall and the place change, and what becomes of those that are set aside.
import ./bars { Bar }
import ./facet_promises { pair_is, stays }
import ./facets { Behavior, Candidate, Facet, subjects }
import ./places { Gap, Place }
import ./slips { Slip }
import ./tick_promises {
  a_tick_changes_only_its_question, is_asked_for, is_trait, question_of,
  the_same_ticks_list_the_same_bars,
}
import ./ticks { Asked, Ticks }
import ./wall { bars_in }

spec fn is_offered(facet: Facet, layers: [Bar]) -> Bool {
  match facet {
    :against(:whole_wall, _) | :needs_clear => not layers.is_empty()
    :against(:layer(pinned), _) => layers.has(pinned) and any other in layers { other != pinned }
    else => true
  }
}

spec fn is_ticked_for_lone_color(ticks: Ticks, layers: [Bar], behavior: Behavior) -> Bool {
  lone = layers.first() else return false
  ticks.facets.has(:against(:layer(lone), behavior)) and every bar in layers { bar == lone }
}

// Fitted to the layers that would stay, a tick stays just if its box is still on the page. A lone
// color shares its line with the whole wall, and where they disagree, the color's tick wins.
pub proof fn no_tick_is_out_of_sight(layers: [Bar], ticks: Ticks, facet: Facet) {
  claim if facet.subject() is some(subject) {
    subjects(layers).has(subject) == is_offered(facet, layers)
  }

  spec is_inherited =
    facet is :against(:whole_wall, behavior) and is_ticked_for_lone_color(ticks, layers, behavior)
  spec is_replaced = any other: Behavior {
    is_ticked_for_lone_color(ticks, layers, other)
      and question_of(facet) == question_of(:against(:whole_wall, other))
  }

  claim ticks.fitted_to(layers).facets.has(facet)
    == (is_inherited or (ticks.facets.has(facet) and is_offered(facet, layers) and not is_replaced))

  spec colors = bars_in(layers)
  prove colors.is_empty() == layers.is_empty()
  prove if colors.size == 1 {
    every bar in layers { bar == colors[0] }
  }

  prove if colors.size > 1 {
    colors[0] != colors[1] and layers.has(colors[0]) and layers.has(colors[1])
  }

  prove every behavior: Behavior {
    is_ticked_for_lone_color(ticks, layers, behavior)
      == (colors.size == 1 and ticks.facets.has(:against(:layer(colors[0]), behavior)))
  }

  prove is_offered(facet, layers)
    == (if facet.subject() is some(subject) { subjects(layers).has(subject) } else { true })
}

// The harm to avoid is a list that widens unasked. While a color would stay, the list keeps to
// what she ticked for it.
pub proof fn a_colors_tick_lasts_as_long_as_it_does(
  slips: [Slip],
  gap: Gap,
  ticks: Ticks,
  pinned: Bar,
  behavior: Behavior,
  bar: Bar,
) {
  require stays(gap, pinned) and ticks.facets.has(:against(:layer(pinned), behavior))
  require is_asked_for(ticks.fitted_to(gap.staying()), slips, gap, bar)
  claim pair_is(behavior, slips, gap, pinned, bar)

  no_tick_is_out_of_sight(gap.staying(), ticks, :against(:layer(pinned), behavior))
  no_tick_is_out_of_sight(gap.staying(), ticks, :against(:whole_wall, behavior))
}

// The harm to avoid is a list that changes because she looked elsewhere. The places that she passes
// through leave no trace, so coming back finds everything as it was.
pub proof fn looking_elsewhere_changes_nothing(
  earlier: Asked,
  layers: [Bar],
  here: Place,
  passed: Place,
  there: Place,
) {
  require here.is_in(layers) and passed.is_in(layers) and there.is_in(layers)

  spec asked = earlier.at(layers, here)
  claim asked.at(layers, passed).at(layers, there) == asked.at(layers, there)
  claim asked.at(layers, here) == asked
}

// A trait can be ticked or unticked at any place, and costs no tick that's set aside.
pub proof fn a_trait_forgets_nothing(
  earlier: Asked,
  layers: [Bar],
  here: Place,
  there: Place,
  facet: Facet,
  is_ticked: Bool,
) {
  require here.is_in(layers) and there.is_in(layers)
  require is_trait(facet)

  spec asked = earlier.at(layers, here)
  claim asked.at(layers, there).ticking(facet, is_ticked).at(layers, here)
    == asked.ticking(facet, is_ticked)
}

spec fn fitted_at(ticks: Ticks, layers: [Bar], place: Place) -> Ticks {
  require place.is_in(layers)

  ticks.fitted_to(Gap(layers, place).staying())
}

// After a change to the wall, each place starts from the ticks that were showing, and from none
// that were set aside. `next` is where the change leaves her.
pub proof fn a_new_wall_forgets_what_was_set_aside(
  asked: Asked,
  changed: [Bar],
  next: Place,
  there: Place,
) {
  require changed != asked.layers and next.is_in(changed) and there.is_in(changed)
  claim asked.at(changed, next).at(changed, there).showing()
    == fitted_at(fitted_at(asked.showing(), changed, next), changed, there)
}

// Each place also starts from the ticks that were showing once she ticks or unticks a behavior.
pub proof fn a_behavior_forgets_what_was_set_aside(asked: Asked, there: Place, facet: Facet) {
  require there.is_in(asked.layers) and not is_trait(facet)
  claim asked.ticking(facet, true).at(asked.layers, there).showing()
    == fitted_at(asked.showing().choosing(facet), asked.layers, there)
  claim asked.ticking(facet, false).at(asked.layers, there).showing()
    == fitted_at(asked.showing().without(facet), asked.layers, there)
}

// Whatever is set aside, ticking or unticking a box that's on the page changes no other that's
// showing, except another answer to a behavior's question.
pub proof fn a_tick_acts_on_what_shows(asked: Asked, facet: Facet, is_ticked: Bool, other: Facet) {
  require is_offered(facet, asked.staying)

  spec after = asked.ticking(facet, is_ticked)
  spec is_replaced = is_ticked and not is_trait(facet) and question_of(other) == question_of(facet)
  claim after.showing().facets.has(other)
    == if other == facet {
      is_ticked
    } else {
      asked.showing().facets.has(other) and not is_replaced
    }

  no_tick_is_out_of_sight(asked.staying, after.remembered, other)
  if not is_trait(facet) {
    a_tick_changes_only_its_question(asked.showing(), facet, other)
    prove every ticked in after.remembered.facets { is_offered(ticked, asked.staying) } by {
      no_tick_is_out_of_sight(asked.staying, asked.remembered, ticked)
    }
  } else {
    no_tick_is_out_of_sight(asked.staying, asked.remembered, other)
    prove every ticked: Facet {
      after.remembered.facets.has(ticked)
        == if ticked == facet { is_ticked } else { asked.remembered.facets.has(ticked) }
    }
  }
}

// So at any place, ticking a box leaves as many bars as its count said.
pub proof fn a_count_holds_at_any_place(named: [Candidate], asked: Asked, facet: Facet) {
  require is_offered(facet, asked.staying)

  spec got = asked.ticking(facet, true).showing()
  claim got.matching(named).size == asked.showing().count_for(named, facet)

  spec promised = asked.showing().choosing(facet)
  prove every other: Facet { got.facets.has(other) == promised.facets.has(other) } by {
    a_tick_acts_on_what_shows(asked, facet, true, other)
  }

  the_same_ticks_list_the_same_bars(named, got, promised)
}
