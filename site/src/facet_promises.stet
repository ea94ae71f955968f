// Which bars each facet picks. The spec functions say it from the slips and the bars' traits alone,
// so that a mistake in the readings or the facets can't make a count and its list wrong together.
import ./bars { Bar }
import ./clear_promises { is_cured_by_clear, needs_clear_by_its_slips }
import ./facets { Behavior, Candidate, Facet, Subject }
import ./places { Gap }
import ./slips { Slip, always_moved_alike, has_cracked, has_darkened, was_tested }
import ./wall { reading_in }

pub spec fn stays(gap: Gap, color: Bar) -> Bool { gap.inner.has(color) or gap.outer.has(color) }

spec fn is_beside(gap: Gap, color: Bar) -> Bool {
  gap.inner.last() == color or gap.outer.first() == color
}

spec fn is_barred(gap: Gap, bar: Bar) -> Bool { is_beside(gap, bar) or gap.replaced == bar }

// How `bar`, in the gap, stands with one color that stays.
pub spec fn pair_is(behavior: Behavior, slips: [Slip], gap: Gap, pinned: Bar, bar: Bar) -> Bool {
  is_tested = was_tested(slips, pinned, bar)
  cracks = has_cracked(slips, pinned, bar)
  darkens = has_darkened(slips, pinned, bar) and is_beside(gap, pinned)
  match behavior {
    :quiet => is_tested and not cracks and not darkens
    :moves_alike => is_tested and always_moved_alike(slips, pinned, bar)
    :darkens => darkens
    :cracked => cracks
    :untried => not is_tested
  }
}

// Trouble takes one other color in the wall, and praise takes all of them.
spec fn wall_is(behavior: Behavior, slips: [Slip], gap: Gap, bar: Bar) -> Bool {
  with_one = any pinned in gap.inner + gap.outer {
    pinned != bar and pair_is(behavior, slips, gap, pinned, bar)
  }

  with_all = every pinned in gap.inner + gap.outer {
    pinned == bar or pair_is(behavior, slips, gap, pinned, bar)
  }

  if behavior is :quiet | :moves_alike { with_one and with_all } else { with_one }
}

pub spec fn belongs_under(facet: Facet, slips: [Slip], gap: Gap, bar: Bar) -> Bool {
  match facet {
    :hue(hue) => bar.hue == hue
    :opacity(opacity) => bar.opacity == opacity
    :stiffness(stiffness) => bar.stiffness == stiffness
    :reheating(reheating) => bar.reheating == reheating
    :against(_, _) | :needs_clear if is_barred(gap, bar) => false
    :needs_clear => is_cured_by_clear(slips, gap, bar)
    :against(:whole_wall, behavior) => wall_is(behavior, slips, gap, bar)
    :against(:layer(pinned), behavior) =>
      stays(gap, pinned) and pinned != bar and pair_is(behavior, slips, gap, pinned, bar)
  }
}

pub proof fn each_facet_picks_its_bars(slips: [Slip], gap: Gap, facet: Facet, bar: Bar) {
  claim Candidate(slips, gap, bar).fits(facet) == belongs_under(facet, slips, gap, bar)

  if facet == :needs_clear { needs_clear_by_its_slips(slips, gap, bar) }
  if facet is :against(:whole_wall, behavior) {
    a_bar_is_tagged_by_its_slips(slips, gap, bar, behavior)
  }

  if facet is :against(:layer(pinned), behavior) {
    a_reading_is_right(slips, gap, bar, behavior, pinned)
  }
}

proof fn a_reading_is_right(slips: [Slip], gap: Gap, bar: Bar, behavior: Behavior, pinned: Bar) {
  spec reading = reading_in(slips, gap, pinned, bar)
  claim Candidate(slips, gap, bar).readings.has(reading)
    == (stays(gap, pinned) and pinned != bar and not is_barred(gap, bar))
  claim behavior.is_in(reading) == pair_is(behavior, slips, gap, pinned, bar)
}

// The tags on a card or a form go by the same rules as the whole wall's facets.
pub proof fn a_bar_is_tagged_by_its_slips(slips: [Slip], gap: Gap, bar: Bar, behavior: Behavior) {
  claim Candidate(slips, gap, bar).behaves(:whole_wall, behavior)
    == belongs_under(:against(:whole_wall, behavior), slips, gap, bar)

  spec found = Candidate(slips, gap, bar).readings
  prove every pinned: Bar {
    behavior.is_in(reading_in(slips, gap, pinned, bar))
      == pair_is(behavior, slips, gap, pinned, bar)
  }

  if not is_barred(gap, bar) {
    prove every pinned in gap.inner + gap.outer {
      pinned == bar or found.has(reading_in(slips, gap, pinned, bar))
    }

    prove every it in found {
      stays(gap, it.partner)
        and it.partner != bar
        and behavior.is_in(it) == pair_is(behavior, slips, gap, it.partner, bar)
    }
  }
}

// A tag such as "Cracked with Canary" names all the colors that it should, and no others.
pub proof fn tags_name_the_right_colors(
  slips: [Slip],
  gap: Gap,
  bar: Bar,
  behavior: Behavior,
  pinned: Bar,
) {
  spec candidate = Candidate(slips, gap, bar)
  spec is_partner = stays(gap, pinned) and pinned != bar and not is_barred(gap, bar)
  claim candidate.partners(behavior).has(pinned)
    == (is_partner and pair_is(behavior, slips, gap, pinned, bar))
  claim candidate.kept_apart_from().has(pinned)
    == (is_partner and has_darkened(slips, pinned, bar) and not is_beside(gap, pinned))

  a_reading_is_right(slips, gap, bar, behavior, pinned)
}

// The harm to avoid is praise that a slip in the shoebox contradicts.
pub proof fn one_bad_slip_withholds_praise(
  slips: [Slip],
  slip: Slip,
  gap: Gap,
  pinned: Bar,
  bar: Bar,
  subject: Subject,
) {
  require slips.has(slip) and slip.is_for(pinned, bar) and stays(gap, pinned)
  require subject == :whole_wall or subject == :layer(pinned)

  spec candidate = Candidate(slips, gap, bar)
  claim if candidate.fits(:against(subject, :moves_alike)) { slip.moved_alike }
  claim if candidate.fits(:against(subject, :quiet)) {
    not slip.cracked and not (slip.darkened and is_beside(gap, pinned))
  }
}
