// Which bars each facet picks, and what ticking it does. The spec functions say it from the slips
// and the bars' traits alone, so that a mistake in the readings or the facets can't make a count
// and its list wrong together.
import ./bars { Bar }
import ./clear_promises { is_cured_by_clear, needs_clear_by_its_slips }
import ./facets { Behavior, Candidate, Facet, Subject, shelf, subjects }
import ./places { Gap, Place }
import ./slips { Slip, always_moved_alike, has_cracked, has_darkened, was_tested }
import ./ticks { Asked, Ticks }
import ./wall { bars_in, reading_in }

spec fn stays(gap: Gap, color: Bar) -> Bool { gap.inner.has(color) or gap.outer.has(color) }

spec fn is_beside(gap: Gap, color: Bar) -> Bool {
  gap.inner.last() == color or gap.outer.first() == color
}

spec fn is_barred(gap: Gap, bar: Bar) -> Bool { is_beside(gap, bar) or gap.replaced == bar }

// How `bar`, in the gap, stands with one color that stays.
spec fn pair_is(behavior: Behavior, slips: [Slip], gap: Gap, pinned: Bar, bar: Bar) -> Bool {
  is_tested = was_tested(slips, pinned, bar)
  cracks = has_cracked(slips, pinned, bar)
  darkens = has_darkened(slips, pinned, bar) and is_beside(gap, pinned)
  match behavior {
    :quiet => is_tested and not cracks and not darkens
    :moves_alike => is_tested and always_moved_alike(slips, pinned, bar)
    :darkens => darkens
    :needs_clear => false
    :cracked => cracks
    :untried => not is_tested
  }
}

// Trouble takes one other color in the wall, and praise takes all of them.
spec fn wall_is(behavior: Behavior, slips: [Slip], gap: Gap, bar: Bar) -> Bool {
  with_one = any pinned in gap.inner + gap.outer {
    pinned != bar and pair_is(behavior, slips, gap, pinned, bar)
  }

  with_all = every pinned in gap.inner + gap.outer {
    pinned == bar or pair_is(behavior, slips, gap, pinned, bar)
  }

  if behavior is :quiet | :moves_alike { with_one and with_all } else { with_one }
}

spec fn belongs_under(facet: Facet, slips: [Slip], gap: Gap, bar: Bar) -> Bool {
  match facet {
    :hue(hue) => bar.hue == hue
    :opacity(opacity) => bar.opacity == opacity
    :stiffness(stiffness) => bar.stiffness == stiffness
    :reheating(reheating) => bar.reheating == reheating
    :against(_, _) if is_barred(gap, bar) => false
    :against(:whole_wall, :needs_clear) => is_cured_by_clear(slips, gap, bar)
    :against(:whole_wall, behavior) => wall_is(behavior, slips, gap, bar)
    :against(:layer(pinned), behavior) =>
      stays(gap, pinned) and pinned != bar and pair_is(behavior, slips, gap, pinned, bar)
  }
}

pub proof fn each_facet_picks_its_bars(slips: [Slip], gap: Gap, facet: Facet, bar: Bar) {
  claim Candidate(slips, gap, bar).fits(facet) == belongs_under(facet, slips, gap, bar)

  if facet is :against(:whole_wall, behavior) {
    a_bar_is_tagged_by_its_slips(slips, gap, bar, behavior)
  }

  if facet is :against(:layer(pinned), behavior) {
    a_reading_is_right(slips, gap, bar, behavior, pinned)
  }
}

proof fn a_reading_is_right(slips: [Slip], gap: Gap, bar: Bar, behavior: Behavior, pinned: Bar) {
  spec reading = reading_in(slips, gap, pinned, bar)
  claim Candidate(slips, gap, bar).readings.has(reading)
    == (stays(gap, pinned) and pinned != bar and not is_barred(gap, bar))
  claim behavior.is_in(reading) == pair_is(behavior, slips, gap, pinned, bar)
}

// The tags on a card or a form go by the same rules as the whole wall's facets.
pub proof fn a_bar_is_tagged_by_its_slips(slips: [Slip], gap: Gap, bar: Bar, behavior: Behavior) {
  claim Candidate(slips, gap, bar).behaves(:whole_wall, behavior)
    == belongs_under(:against(:whole_wall, behavior), slips, gap, bar)

  if behavior == :needs_clear {
    needs_clear_by_its_slips(slips, gap, bar)
  } else {
    prove every pinned: Bar {
      behavior.is_in(reading_in(slips, gap, pinned, bar))
        == pair_is(behavior, slips, gap, pinned, bar)
    }
  }
}

// A tag such as "Cracked with Canary" names all the colors that it should, and no others.
pub proof fn tags_name_the_right_colors(
  slips: [Slip],
  gap: Gap,
  bar: Bar,
  behavior: Behavior,
  pinned: Bar,
) {
  spec candidate = Candidate(slips, gap, bar)
  spec is_partner = stays(gap, pinned) and pinned != bar and not is_barred(gap, bar)
  claim candidate.partners(behavior).has(pinned)
    == (is_partner and pair_is(behavior, slips, gap, pinned, bar))
  claim candidate.kept_apart_from().has(pinned)
    == (is_partner and has_darkened(slips, pinned, bar) and not is_beside(gap, pinned))

  a_reading_is_right(slips, gap, bar, behavior, pinned)
}

// Under each trait that has a tick, the bar's own answer is ticked, and it belongs under every
// behavior that's ticked.
spec fn is_asked_for(ticks: Ticks, slips: [Slip], gap: Gap, bar: Bar) -> Bool {
  every facet in ticks.facets {
    match facet {
      :hue(_) => ticks.facets.has(:hue(bar.hue))
      :opacity(_) => ticks.facets.has(:opacity(bar.opacity))
      :stiffness(_) => ticks.facets.has(:stiffness(bar.stiffness))
      :reheating(_) => ticks.facets.has(:reheating(bar.reheating))
      :against(_, _) => belongs_under(facet, slips, gap, bar)
    }
  }
}

// Of the bars that a search by name leaves, the catalog lists just those that she has asked for.
pub proof fn the_list_is_right(slips: [Slip], gap: Gap, named: [Candidate], ticks: Ticks) {
  require every candidate in named { shelf(slips, gap).has(candidate) }
  claim ticks.matching(named) == named.filter(it => is_asked_for(ticks, slips, gap, it.bar))

  prove every candidate in named {
    every facet in ticks.facets {
      candidate.fits(facet) == belongs_under(facet, slips, gap, candidate.bar)
    }
  } by {
    each_facet_picks_its_bars(slips, gap, facet, candidate.bar)
  }
}

// The harm to avoid is losing a blue by also asking for teal.
pub proof fn another_answer_loses_no_bar(named: [Candidate], ticks: Ticks, facet: Facet) {
  require facet is not :against(_, _)
  require any ticked in ticks.facets { question_of(ticked) == question_of(facet) }
  claim every candidate in ticks.matching(named) {
    ticks.choosing(facet).matching(named).has(candidate)
  }
}

// The harm to avoid is a bar that fights with her wall, and is let in by its hue.
pub proof fn no_trait_excuses_a_behavior(
  slips: [Slip],
  gap: Gap,
  named: [Candidate],
  ticks: Ticks,
  facet: Facet,
  bar: Bar,
) {
  require facet is :against(_, _) and ticks.facets.has(facet)
  require ticks.matching(named).has(Candidate(slips, gap, bar))
  claim belongs_under(facet, slips, gap, bar)

  each_facet_picks_its_bars(slips, gap, facet, bar)
}

// A trait's box can be ticked before or after any other box.
pub proof fn the_order_of_ticks_makes_no_difference(
  named: [Candidate],
  ticks: Ticks,
  facet: Facet,
  other: Facet,
) {
  require facet is not :against(_, _)

  spec one_way = ticks.choosing(facet).choosing(other)
  spec other_way = ticks.choosing(other).choosing(facet)
  claim one_way.matching(named) == other_way.matching(named)

  prove every ticked: Facet { one_way.facets.has(ticked) == other_way.facets.has(ticked) } by {
    a_tick_changes_only_its_question(ticks, facet, ticked)  // One order starts here.
    a_tick_changes_only_its_question(ticks.choosing(facet), other, ticked)
    a_tick_changes_only_its_question(ticks, other, ticked)  // The other starts here.
    a_tick_changes_only_its_question(ticks.choosing(other), facet, ticked)  // The other ends here.
  }

  the_same_ticks_list_the_same_bars(named, one_way, other_way)
}

proof fn the_same_ticks_list_the_same_bars(named: [Candidate], one: Ticks, other: Ticks) {
  require every facet: Facet { one.facets.has(facet) == other.facets.has(facet) }
  claim one.matching(named) == other.matching(named)

  filter_same(named, it => one.admits(it), it => other.admits(it))
}

// The harm to avoid is praise that a slip in the shoebox contradicts.
pub proof fn one_bad_slip_withholds_praise(
  slips: [Slip],
  slip: Slip,
  gap: Gap,
  pinned: Bar,
  bar: Bar,
  subject: Subject,
) {
  require slips.has(slip) and slip.is_for(pinned, bar) and stays(gap, pinned)
  require subject == :whole_wall or subject == :layer(pinned)

  spec candidate = Candidate(slips, gap, bar)
  claim if candidate.fits(:against(subject, :moves_alike)) { slip.moved_alike }
  claim if candidate.fits(:against(subject, :quiet)) {
    not slip.cracked and not (slip.darkened and is_beside(gap, pinned))
  }
}

type Question = hue | opacity | stiffness | reheating | movement(Subject) | trouble(Subject)

spec fn question_of(facet: Facet) -> Question {
  match facet {
    :hue(_) => :hue
    :opacity(_) => :opacity
    :stiffness(_) => :stiffness
    :reheating(_) => :reheating
    :against(subject, :moves_alike) => :movement(subject)
    :against(subject, _) => :trouble(subject)
  }
}

// Ticking a behavior unticks just the other answers to its question. Ticking a trait's box unticks
// nothing, and unticking any box leaves the rest.
pub proof fn a_tick_changes_only_its_question(ticks: Ticks, facet: Facet, other: Facet) {
  spec is_replaced = facet is :against(_, _) and question_of(other) == question_of(facet)
  claim ticks.choosing(facet).facets.has(other)
    == (other == facet or (ticks.facets.has(other) and not is_replaced))
  claim ticks.without(facet).facets.has(other) == (ticks.facets.has(other) and other != facet)
}

spec fn is_offered(facet: Facet, layers: [Bar]) -> Bool {
  match facet {
    :against(:whole_wall, _) => not layers.is_empty()
    :against(:layer(pinned), _) => layers.has(pinned) and any other in layers { other != pinned }
    else => true
  }
}

spec fn is_ticked_for_lone_color(ticks: Ticks, layers: [Bar], behavior: Behavior) -> Bool {
  lone = layers.first() else return false
  ticks.facets.has(:against(:layer(lone), behavior)) and every bar in layers { bar == lone }
}

// Fitted to the layers that would stay, a tick stays just if its box is still on the page. A lone
// color shares its line with the whole wall, and where they disagree, the color's tick wins.
pub proof fn no_tick_is_out_of_sight(layers: [Bar], ticks: Ticks, facet: Facet) {
  claim if facet is :against(subject, _) {
    subjects(layers).has(subject) == is_offered(facet, layers)
  }

  spec is_inherited =
    facet is :against(:whole_wall, behavior) and is_ticked_for_lone_color(ticks, layers, behavior)
  spec is_replaced = any other: Behavior {
    is_ticked_for_lone_color(ticks, layers, other)
      and question_of(facet) == question_of(:against(:whole_wall, other))
  }

  claim ticks.fitted_to(layers).facets.has(facet)
    == (is_inherited or (ticks.facets.has(facet) and is_offered(facet, layers) and not is_replaced))

  spec colors = bars_in(layers)
  prove colors.is_empty() == layers.is_empty()
  prove if colors.size == 1 {
    every bar in layers { bar == colors[0] }
  }

  prove if colors.size > 1 {
    colors[0] != colors[1] and layers.has(colors[0]) and layers.has(colors[1])
  }
}

// The harm to avoid is a list that widens unasked. While a color would stay, the list keeps to
// what she ticked for it.
pub proof fn a_colors_tick_lasts_as_long_as_it_does(
  slips: [Slip],
  gap: Gap,
  ticks: Ticks,
  pinned: Bar,
  behavior: Behavior,
  bar: Bar,
) {
  require stays(gap, pinned) and ticks.facets.has(:against(:layer(pinned), behavior))
  require behavior != :needs_clear  // No color's line has that box.
  require is_asked_for(ticks.fitted_to(gap.staying()), slips, gap, bar)
  claim pair_is(behavior, slips, gap, pinned, bar)

  no_tick_is_out_of_sight(gap.staying(), ticks, :against(:layer(pinned), behavior))
  no_tick_is_out_of_sight(gap.staying(), ticks, :against(:whole_wall, behavior))
}

// The harm to avoid is a list that changes because she looked elsewhere. The places that she passes
// through leave no trace, so coming back finds everything as it was.
pub proof fn looking_elsewhere_changes_nothing(
  earlier: Asked,
  layers: [Bar],
  here: Place,
  passed: Place,
  there: Place,
) {
  require here.is_in(layers) and passed.is_in(layers) and there.is_in(layers)

  spec asked = earlier.at(layers, here)
  claim asked.at(layers, passed).at(layers, there) == asked.at(layers, there)
  claim asked.at(layers, here) == asked
}

// A trait can be ticked or unticked at any place, and costs no tick that's set aside.
pub proof fn a_trait_forgets_nothing(
  earlier: Asked,
  layers: [Bar],
  here: Place,
  there: Place,
  facet: Facet,
  is_ticked: Bool,
) {
  require here.is_in(layers) and there.is_in(layers)
  require facet is not :against(_, _)

  spec asked = earlier.at(layers, here)
  claim asked.at(layers, there).ticking(facet, is_ticked).at(layers, here)
    == asked.ticking(facet, is_ticked)
}

spec fn fitted_at(ticks: Ticks, layers: [Bar], place: Place) -> Ticks {
  require place.is_in(layers)

  ticks.fitted_to(Gap(layers, place).staying())
}

// After a change to the wall, each place starts from the ticks that were showing, and from none
// that were set aside. `next` is where the change leaves her.
pub proof fn a_new_wall_forgets_what_was_set_aside(
  asked: Asked,
  changed: [Bar],
  next: Place,
  there: Place,
) {
  require changed != asked.layers and next.is_in(changed) and there.is_in(changed)
  claim asked.at(changed, next).at(changed, there).showing()
    == fitted_at(fitted_at(asked.showing(), changed, next), changed, there)
}

// Each place also starts from the ticks that were showing once she ticks or unticks a behavior.
pub proof fn a_behavior_forgets_what_was_set_aside(asked: Asked, there: Place, facet: Facet) {
  require there.is_in(asked.layers) and facet is :against(_, _)
  claim asked.ticking(facet, true).at(asked.layers, there).showing()
    == fitted_at(asked.showing().choosing(facet), asked.layers, there)
  claim asked.ticking(facet, false).at(asked.layers, there).showing()
    == fitted_at(asked.showing().without(facet), asked.layers, there)
}

// Whatever is set aside, ticking or unticking a box that's on the page changes no other that's
// showing, except another answer to a behavior's question.
pub proof fn a_tick_acts_on_what_shows(asked: Asked, facet: Facet, is_ticked: Bool, other: Facet) {
  require is_offered(facet, asked.staying)

  spec after = asked.ticking(facet, is_ticked)
  spec is_replaced =
    is_ticked and facet is :against(_, _) and question_of(other) == question_of(facet)
  claim after.showing().facets.has(other)
    == if other == facet {
      is_ticked
    } else {
      asked.showing().facets.has(other) and not is_replaced
    }

  no_tick_is_out_of_sight(asked.staying, after.remembered, other)
  if facet is :against(_, _) {
    a_tick_changes_only_its_question(asked.showing(), facet, other)
    prove every ticked in after.remembered.facets { is_offered(ticked, asked.staying) } by {
      no_tick_is_out_of_sight(asked.staying, asked.remembered, ticked)
    }
  } else {
    no_tick_is_out_of_sight(asked.staying, asked.remembered, other)
    prove every ticked: Facet {
      after.remembered.facets.has(ticked)
        == if ticked == facet { is_ticked } else { asked.remembered.facets.has(ticked) }
    }
  }
}

// So at any place, ticking a box leaves as many bars as its count said.
pub proof fn a_count_holds_at_any_place(named: [Candidate], asked: Asked, facet: Facet) {
  require is_offered(facet, asked.staying)

  spec got = asked.ticking(facet, true).showing()
  claim got.matching(named).size == asked.showing().count_for(named, facet)

  spec promised = asked.showing().choosing(facet)
  prove every other: Facet { got.facets.has(other) == promised.facets.has(other) } by {
    a_tick_acts_on_what_shows(asked, facet, true, other)
  }

  the_same_ticks_list_the_same_bars(named, got, promised)
}
