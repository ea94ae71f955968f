// What the brief promises, proved of the functions that the page calls, for any slips and any wall.
import ./bars { Bar }
import ./facets { Behavior, Candidate, filed_under }
import ./places { Gap, Place }
import ./slips { Slip, findings, has_cracked, has_darkened, order_does_not_matter, was_tested }
import ./wall { Reading, Trouble, Warning, reading_in, warnings, with_clear_under }

// A pair that nobody has tested is marked as untried and as nothing else, touching or not.
pub proof fn untested_reads_as_untested(slips: [Slip], layers: [Bar], inner: Int, outer: Int) {
  require 0 <= inner < outer < layers.size and layers[inner] != layers[outer]
  require not was_tested(slips, layers[inner], layers[outer])
  claim every trouble: Trouble {
    warnings(slips, layers).has(Warning { trouble, inner, outer }) == (trouble == :untried)
  }
}

// One cracked slip is enough for a warning, whatever lies between the two and whatever other slips
// say.
pub proof fn a_crack_stays(slips: [Slip], slip: Slip, layers: [Bar], inner: Int, outer: Int) {
  require 0 <= inner < outer < layers.size
  require slips.has(slip) and slip.cracked and slip.is_for(layers[inner], layers[outer])
  claim warnings(slips, layers).has(Warning { trouble: :cracked, inner, outer })
}

// Clear between two neighbors lifts the warning that they darken, and neither lifts nor adds
// another about them.
pub proof fn clear_lifts_only_darkening(
  slips: [Slip],
  layers: [Bar],
  inner: Size,
  trouble: Trouble,
) {
  require inner + 1 < layers.size
  claim warnings(slips, with_clear_under(layers, inner + 1))
      .has(Warning { trouble, inner, outer: inner + 2 })
    == (trouble != :darkens
      and warnings(slips, layers).has(Warning { trouble, inner, outer: inner + 1 }))
}

// Where a layer is once clear has gone in at `seam`.
spec fn moved_out(position: Size, seam: Size) -> Int {
  if position < seam { position } else { position + 1 }
}

// Among all the layers that were there, clear lifts the darkening at its own seam, and neither
// lifts nor adds any other warning.
pub proof fn clear_leaves_the_rest_of_the_wall(
  slips: [Slip],
  layers: [Bar],
  seam: Size,
  trouble: Trouble,
  inner: Size,
  outer: Size,
) {
  require 0 < seam < layers.size

  spec is_lifted = trouble == :darkens and inner == seam - 1 and outer == seam
  spec moved = Warning { trouble, inner: moved_out(inner, seam), outer: moved_out(outer, seam) }
  claim warnings(slips, with_clear_under(layers, seam)).has(moved)
    == (warnings(slips, layers).has(Warning { trouble, inner, outer }) and not is_lifted)
}

// The new layer is judged against each of the others by clear's own slips, and isn't taken on
// trust.
pub proof fn clear_brings_its_own_warnings(
  slips: [Slip],
  layers: [Bar],
  seam: Size,
  trouble: Trouble,
  position: Size,
) {
  require 0 < seam < layers.size and position < layers.size

  spec bar = layers[position]
  spec moved = moved_out(position, seam)
  spec is_earned = match trouble {
    :cracked => has_cracked(slips, bar, :clear)
    :darkens => has_darkened(slips, bar, :clear) and seam - 1 <= position <= seam
    :untried => bar != :clear and not was_tested(slips, bar, :clear)
  }

  claim is_earned == warnings(slips, with_clear_under(layers, seam))
    .has(Warning { trouble, inner: min(moved, seam), outer: max(moved, seam) })
}

// In the catalog too, an untested pair is filed under "Never tried" and nowhere else, and one such
// layer is enough to keep a bar from being praised against the whole wall.
pub proof fn facets_never_guess(
  slips: [Slip],
  gap: Gap,
  pinned: Bar,
  bar: Bar,
  behavior: Behavior,
) {
  require gap.staying().has(pinned) and pinned != bar and gap.admits(bar)
  require not was_tested(slips, pinned, bar)

  spec candidate = Candidate(slips, gap, bar)
  claim candidate.fits(:against(:layer(pinned), behavior)) == (behavior == :untried)
  claim candidate.fits(:against(:whole_wall, :untried))
  claim not candidate.fits(:against(:whole_wall, :quiet))
  claim not candidate.fits(:against(:whole_wall, :moves_alike))
}

// The harm to avoid is a ruined vase that the catalog recommended. A bar is said to sit quietly
// just when pinning it would bring no warning at all.
pub proof fn a_quiet_bar_is_safe(slips: [Slip], gap: Gap, bar: Bar) {
  require not gap.staying().is_empty() and gap.admits(bar)

  spec due = warnings(slips, gap.filled_with(bar))
  claim Candidate(slips, gap, bar).fits(:against(:whole_wall, :quiet)) == every warning in due {
    warning.inner != gap.inner.size and warning.outer != gap.inner.size
  }

  facets_foretell_the_warnings(slips, gap, bar, :cracked)
  facets_foretell_the_warnings(slips, gap, bar, :darkens)
  facets_foretell_the_warnings(slips, gap, bar, :untried)
}

// A bar is filed under a trouble just when pinning it would bring that warning.
pub proof fn facets_foretell_the_warnings(slips: [Slip], gap: Gap, bar: Bar, trouble: Trouble) {
  require gap.admits(bar)

  spec due = warnings(slips, gap.filled_with(bar))
  claim Candidate(slips, gap, bar).fits(:against(:whole_wall, filed_under(trouble)))
    == warns_of(due, trouble, gap.inner.size)

  spec after = gap.filled_with(bar)
  spec candidate = Candidate(slips, gap, bar)
  spec named = candidate.partners(filed_under(trouble))
  prove candidate.fits(:against(:whole_wall, filed_under(trouble))) == not named.is_empty()
  prove every color: Bar {
    named.has(color) == warns_with(due, after, gap.inner.size, trouble, color)
  } by {
    a_pin_foretells_its_warnings(slips, gap, bar, trouble, color)
  }

  prove if not named.is_empty() { warns_with(due, after, gap.inner.size, trouble, named[0]) }
  prove every warning in due {
    if warning.trouble == trouble and warning.inner == gap.inner.size {
      warns_with(due, after, gap.inner.size, trouble, after[warning.outer])
    }
  }

  prove every warning in due {
    if warning.trouble == trouble and warning.outer == gap.inner.size {
      warns_with(due, after, gap.inner.size, trouble, after[warning.inner])
    }
  }
}

// Whether a warning sets the layer at `position` against any other, on either side.
pub spec fn warns_of(due: [Warning], trouble: Trouble, position: Int) -> Bool {
  any warning in due {
    warning.trouble == trouble and (warning.inner == position or warning.outer == position)
  }
}

// Whether a warning sets the layer at `position` against any layer of `color`, on either side.
spec fn warns_with(
  due: [Warning],
  layers: [Bar],
  position: Size,
  trouble: Trouble,
  color: Bar,
) -> Bool {
  any other in 0..layers.size {
    layers[other] == color
      and due.has(Warning { trouble, inner: min(other, position), outer: max(other, position) })
  }
}

// The harm to avoid is a warning that she hears of only after the press. A card, a form or "Add a
// layer of clear" names a color under a trouble just when the new layer gets that warning with it.
pub proof fn a_pin_foretells_its_warnings(
  slips: [Slip],
  gap: Gap,
  bar: Bar,
  trouble: Trouble,
  color: Bar,
) {
  require gap.admits(bar)

  spec after = gap.filled_with(bar)
  claim Candidate(slips, gap, bar).partners(filed_under(trouble)).has(color)
    == warns_with(warnings(slips, after), after, gap.inner.size, trouble, color)

  spec reading = reading_in(slips, gap, color, bar)
  spec is_partner = gap.staying().has(color) and color != bar
  spec candidate = Candidate(slips, gap, bar)
  prove candidate.readings.has(reading) == is_partner
  prove candidate.partners(filed_under(trouble)).has(color) == (is_partner and reading.has(trouble))
  a_layer_is_warned_as_it_reads(slips, after, gap.inner.size, trouble, color)
}

// So does "Put clear between", for the colors on both sides of it.
pub proof fn clear_between_foretells_its_warnings(
  slips: [Slip],
  layers: [Bar],
  seam: Size,
  trouble: Trouble,
  color: Bar,
) {
  require 0 < seam < layers.size

  spec after = with_clear_under(layers, seam)
  claim Candidate.clear_under(slips, layers, seam).partners(filed_under(trouble)).has(color)
    == warns_with(warnings(slips, after), after, seam, trouble, color)

  spec reading = reading_in(slips, Gap(layers, :under(seam)), color, :clear)
  spec is_partner = layers.has(color) and color != :clear
  spec candidate = Candidate.clear_under(slips, layers, seam)
  prove candidate.readings.has(reading) == is_partner
  prove candidate.partners(filed_under(trouble)).has(color) == (is_partner and reading.has(trouble))
  a_layer_is_warned_as_it_reads(slips, after, seam, trouble, color)
}

proof fn a_layer_is_warned_as_it_reads(
  slips: [Slip],
  layers: [Bar],
  position: Size,
  trouble: Trouble,
  color: Bar,
) {
  require position < layers.size

  spec bar = layers[position]
  spec is_touching = layers.get(position - 1) == color or layers.get(position + 1) == color
  spec reading = Reading { partner: color, is_touching, found: findings(slips, color, bar) }
  claim warns_with(warnings(slips, layers), layers, position, trouble, color)
    == (layers.has(color) and color != bar and reading.has(trouble))

  order_does_not_matter(slips, color, bar)
}

// A pin puts the bar at the place that she chose, and takes out no layer but the one it replaces.
pub proof fn a_pin_goes_to_its_place(layers: [Bar], place: Place, bar: Bar) {
  require place.is_in(layers)

  spec gap = Gap(layers, place)
  spec after = gap.filled_with(bar)
  spec at = gap.inner.size
  claim match place {
    :outside => at == layers.size and after == layers + [bar]
    :under(position) => at == position and after == layers[..at] + [bar] + layers[at..]
    :instead_of(position) => at == position and after == layers[..at] + [bar] + layers[at + 1..]
  }

  // It's refused just if the bar would be beside itself or replace itself.
  claim gap.admits(bar)
    == (after.get(at - 1) != bar
      and after.get(at + 1) != bar
      and not (place is :instead_of(position) and layers[position] == bar))
}

// Where the layer at `position` was, before a bar went in at `place`.
spec fn before_pin(position: Int, place: Place) -> Int {
  if place is :under(seam) and position > seam { position - 1 } else { position }
}

// The claims above look only at the new layer's warnings, which is enough because a pin adds none
// among the other layers. It lifts only a darkening between the two that it parts.
pub proof fn pinning_keeps_the_other_warnings(
  slips: [Slip],
  layers: [Bar],
  place: Place,
  bar: Bar,
  warning: Warning,
) {
  require place.is_in(layers)

  spec gap = Gap(layers, place)
  spec earlier = Warning {
    trouble: warning.trouble,
    inner: before_pin(warning.inner, place),
    outer: before_pin(warning.outer, place),
  }

  spec is_parted = warning.trouble == :darkens and place is :under(seam) and earlier.outer == seam
  claim if warning.inner != gap.inner.size and warning.outer != gap.inner.size {
    warnings(slips, gap.filled_with(bar)).has(warning)
      == (warnings(slips, layers).has(earlier) and not is_parted)
  }
}
