// What the brief promises, proved of the functions that the page calls, for any slips and any wall.
import ./bars { Bar }
import ./facets { Behavior, Candidate, filed_under }
import ./places { Gap, Place }
import ./slips { Slip, findings, has_cracked, has_darkened, order_does_not_matter, was_tested }
import ./wall { Reading, Trouble, Warning, reading_in, warnings }

// A pair that nobody has tested is marked as untried and as nothing else, touching or not.
pub proof fn untested_reads_as_untested(slips: [Slip], layers: [Bar], inner: Int, outer: Int) {
  require 0 <= inner < outer < layers.size and layers[inner] != layers[outer]
  require not was_tested(slips, layers[inner], layers[outer])
  claim every trouble: Trouble {
    warnings(slips, layers).has(Warning { trouble, inner, outer }) == (trouble == :untried)
  }
}

// One cracked slip is enough for a warning, whatever lies between the two and whatever other slips
// say.
pub proof fn a_crack_stays(slips: [Slip], slip: Slip, layers: [Bar], inner: Int, outer: Int) {
  require 0 <= inner < outer < layers.size
  require slips.has(slip) and slip.cracked and slip.is_for(layers[inner], layers[outer])
  claim warnings(slips, layers).has(Warning { trouble: :cracked, inner, outer })
}

// Clear between two neighbors lifts the warning that they darken, and neither lifts nor adds
// another about them. This is the brief's case of `pinning_keeps_the_other_warnings`.
pub proof fn clear_lifts_only_darkening(
  slips: [Slip],
  layers: [Bar],
  inner: Size,
  trouble: Trouble,
) {
  require inner + 1 < layers.size

  spec after = Gap(layers, :under(inner + 1)).filled_with(:clear)
  claim warnings(slips, after).has(Warning { trouble, inner, outer: inner + 2 })
    == (trouble != :darkens
      and warnings(slips, layers).has(Warning { trouble, inner, outer: inner + 1 }))
}

// A new layer, even of clear, is judged against each of the others by its own slips, and isn't
// taken on trust.
pub proof fn a_pin_brings_its_own_warnings(
  slips: [Slip],
  gap: Gap,
  bar: Bar,
  trouble: Trouble,
  other: Size,
) {
  spec (at, after) = (gap.inner.size, gap.filled_with(bar))

  require other < after.size

  spec color = after[other]
  spec is_earned = match trouble {
    :cracked => has_cracked(slips, color, bar)
    :darkens => has_darkened(slips, color, bar) and at - 1 <= other <= at + 1
    :untried => color != bar and not was_tested(slips, color, bar)
  }

  claim is_earned
    == warnings(slips, after).has(Warning { trouble, inner: min(other, at), outer: max(other, at) })
}

// In the catalog too, an untested pair is filed under "Never tried" and nowhere else, and one such
// layer is enough to keep a bar from being praised against the whole wall.
pub proof fn facets_never_guess(
  slips: [Slip],
  gap: Gap,
  pinned: Bar,
  bar: Bar,
  behavior: Behavior,
) {
  require gap.staying().has(pinned) and pinned != bar and gap.admits(bar)
  require not was_tested(slips, pinned, bar)

  spec candidate = Candidate(slips, gap, bar)
  claim candidate.fits(:against(:layer(pinned), behavior)) == (behavior == :untried)
  claim candidate.fits(:against(:whole_wall, :untried))
  claim not candidate.fits(:against(:whole_wall, :quiet))
  claim not candidate.fits(:against(:whole_wall, :moves_alike))
}

// The harm to avoid is a ruined vase that the catalog recommended. A bar is said to sit quietly
// just when pinning it would bring no warning at all.
pub proof fn a_quiet_bar_is_safe(slips: [Slip], gap: Gap, bar: Bar) {
  require not gap.staying().is_empty() and gap.admits(bar)

  spec due = warnings(slips, gap.filled_with(bar))
  claim Candidate(slips, gap, bar).fits(:against(:whole_wall, :quiet)) == every warning in due {
    warning.inner != gap.inner.size and warning.outer != gap.inner.size
  }

  facets_foretell_the_warnings(slips, gap, bar, :cracked)
  facets_foretell_the_warnings(slips, gap, bar, :darkens)
  facets_foretell_the_warnings(slips, gap, bar, :untried)
}

// A bar is filed under a trouble just when pinning it would bring that warning.
pub proof fn facets_foretell_the_warnings(slips: [Slip], gap: Gap, bar: Bar, trouble: Trouble) {
  require gap.admits(bar)

  spec due = warnings(slips, gap.filled_with(bar))
  claim Candidate(slips, gap, bar).fits(:against(:whole_wall, filed_under(trouble)))
    == warns_of(due, trouble, gap.inner.size)

  spec after = gap.filled_with(bar)
  spec candidate = Candidate(slips, gap, bar)
  spec named = candidate.partners(filed_under(trouble))
  prove candidate.fits(:against(:whole_wall, filed_under(trouble))) == not named.is_empty()
  prove every color: Bar {
    named.has(color) == warns_with(due, after, gap.inner.size, trouble, color)
  } by {
    a_pin_foretells_its_warnings(slips, gap, bar, trouble, color)
  }

  prove if not named.is_empty() { warns_with(due, after, gap.inner.size, trouble, named[0]) }
  prove every warning in due {
    if warning.trouble == trouble and warning.inner == gap.inner.size {
      warns_with(due, after, gap.inner.size, trouble, after[warning.outer])
    }
  }

  prove every warning in due {
    if warning.trouble == trouble and warning.outer == gap.inner.size {
      warns_with(due, after, gap.inner.size, trouble, after[warning.inner])
    }
  }
}

// Whether a warning sets the layer at `position` against any other, on either side.
pub spec fn warns_of(due: [Warning], trouble: Trouble, position: Int) -> Bool {
  any warning in due {
    warning.trouble == trouble and (warning.inner == position or warning.outer == position)
  }
}

// Whether a warning sets the layer at `position` against any layer of `color`, on either side.
spec fn warns_with(
  due: [Warning],
  layers: [Bar],
  position: Size,
  trouble: Trouble,
  color: Bar,
) -> Bool {
  any other in 0..layers.size {
    layers[other] == color
      and due.has(Warning { trouble, inner: min(other, position), outer: max(other, position) })
  }
}

// The harm to avoid is a warning that she hears of only after the press. A card, a form or a button
// for clear names a color under a trouble just when the new layer gets that warning with it.
pub proof fn a_pin_foretells_its_warnings(
  slips: [Slip],
  gap: Gap,
  bar: Bar,
  trouble: Trouble,
  color: Bar,
) {
  require gap.admits(bar)

  spec after = gap.filled_with(bar)
  claim Candidate(slips, gap, bar).partners(filed_under(trouble)).has(color)
    == warns_with(warnings(slips, after), after, gap.inner.size, trouble, color)

  spec reading = reading_in(slips, gap, color, bar)
  spec is_partner = gap.staying().has(color) and color != bar
  spec candidate = Candidate(slips, gap, bar)
  prove candidate.readings.has(reading) == is_partner
  prove candidate.partners(filed_under(trouble)).has(color) == (is_partner and reading.has(trouble))
  a_layer_is_warned_as_it_reads(slips, after, gap.inner.size, trouble, color)
}

proof fn a_layer_is_warned_as_it_reads(
  slips: [Slip],
  layers: [Bar],
  position: Size,
  trouble: Trouble,
  color: Bar,
) {
  require position < layers.size

  spec bar = layers[position]
  spec is_touching = layers.get(position - 1) == color or layers.get(position + 1) == color
  spec reading = Reading { partner: color, is_touching, found: findings(slips, color, bar) }
  claim warns_with(warnings(slips, layers), layers, position, trouble, color)
    == (layers.has(color) and color != bar and reading.has(trouble))

  order_does_not_matter(slips, color, bar)
}

// A pin puts the bar at the place that she chose, and takes out no layer but the one it replaces.
// A button for clear makes a pin like any other.
pub proof fn a_pin_goes_to_its_place(layers: [Bar], place: Place, bar: Bar) {
  require place.is_in(layers)

  spec gap = Gap(layers, place)
  spec after = gap.filled_with(bar)
  spec at = gap.inner.size
  claim match place {
    :outside => at == layers.size and after == layers + [bar]
    :under(position) => at == position and after == layers[..at] + [bar] + layers[at..]
    :instead_of(position) => at == position and after == layers[..at] + [bar] + layers[at + 1..]
  }

  // It's refused just if the bar would be beside itself or replace itself.
  claim gap.admits(bar)
    == (after.get(at - 1) != bar
      and after.get(at + 1) != bar
      and not (place is :instead_of(position) and layers[position] == bar))
}

// Where the layer at `position` was, before a bar went in at `place`.
spec fn before_pin(position: Int, place: Place) -> Int {
  if place is :under(seam) and position > seam { position - 1 } else { position }
}

// The claims above look only at the new layer's warnings, which is enough because a pin adds none
// among the other layers. It lifts only a darkening between the two that it parts.
pub proof fn pinning_keeps_the_other_warnings(
  slips: [Slip],
  layers: [Bar],
  place: Place,
  bar: Bar,
  warning: Warning,
) {
  require place.is_in(layers)

  spec gap = Gap(layers, place)
  spec earlier = Warning {
    trouble: warning.trouble,
    inner: before_pin(warning.inner, place),
    outer: before_pin(warning.outer, place),
  }

  spec is_parted = warning.trouble == :darkens and place is :under(seam) and earlier.outer == seam
  claim if warning.inner != gap.inner.size and warning.outer != gap.inner.size {
    warnings(slips, gap.filled_with(bar)).has(warning)
      == (warnings(slips, layers).has(earlier) and not is_parted)
  }
}
