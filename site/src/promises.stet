// What the brief promises, proved of the functions that the page calls, for any slips and any wall.
import ./bars { Bar }
import ./facets { Behavior, Candidate, filed_under }
import ./slips { Slip, findings, has_cracked, has_darkened, order_does_not_matter, was_tested }
import ./wall {
  Reading, Trouble, Warning, next_reading, readings, seam_reading, warnings, with_clear_under,
  with_layer,
}

// A pair that nobody has tested is marked as untried and as nothing else, touching or not.
pub proof fn untested_reads_as_untested(slips: [Slip], layers: [Bar], inner: Int, outer: Int) {
  require 0 <= inner < outer < layers.size and layers[inner] != layers[outer]
  require not was_tested(slips, layers[inner], layers[outer])
  claim every trouble: Trouble {
    warnings(slips, layers).has(Warning { trouble, inner, outer }) == (trouble == :untried)
  }
}

// One cracked slip is enough for a warning, whatever lies between the two and whatever other slips
// say.
pub proof fn a_crack_stays(slips: [Slip], slip: Slip, layers: [Bar], inner: Int, outer: Int) {
  require 0 <= inner < outer < layers.size
  require slips.has(slip) and slip.cracked and slip.is_for(layers[inner], layers[outer])
  claim warnings(slips, layers).has(Warning { trouble: :cracked, inner, outer })
}

// Clear between two neighbors lifts the warning that they darken, and neither lifts nor adds
// another about them.
pub proof fn clear_lifts_only_darkening(
  slips: [Slip],
  layers: [Bar],
  inner: Size,
  trouble: Trouble,
) {
  require inner + 1 < layers.size
  claim warnings(slips, with_clear_under(layers, inner + 1))
      .has(Warning { trouble, inner, outer: inner + 2 })
    == (trouble != :darkens
      and warnings(slips, layers).has(Warning { trouble, inner, outer: inner + 1 }))
}

// Where a layer is once clear has gone in at `seam`.
spec fn moved_out(position: Size, seam: Size) -> Int {
  if position < seam { position } else { position + 1 }
}

// Among all the layers that were there, clear lifts the darkening at its own seam, and neither
// lifts nor adds any other warning.
pub proof fn clear_leaves_the_rest_of_the_wall(
  slips: [Slip],
  layers: [Bar],
  seam: Size,
  trouble: Trouble,
  inner: Size,
  outer: Size,
) {
  require 0 < seam < layers.size

  spec is_lifted = trouble == :darkens and inner == seam - 1 and outer == seam
  spec moved = Warning { trouble, inner: moved_out(inner, seam), outer: moved_out(outer, seam) }
  claim warnings(slips, with_clear_under(layers, seam)).has(moved)
    == (warnings(slips, layers).has(Warning { trouble, inner, outer }) and not is_lifted)
}

// The new layer is judged against each of the others by clear's own slips, and isn't taken on
// trust.
pub proof fn clear_brings_its_own_warnings(
  slips: [Slip],
  layers: [Bar],
  seam: Size,
  trouble: Trouble,
  position: Size,
) {
  require 0 < seam < layers.size and position < layers.size

  spec bar = layers[position]
  spec moved = moved_out(position, seam)
  spec is_earned = match trouble {
    :cracked => has_cracked(slips, bar, :clear)
    :darkens => has_darkened(slips, bar, :clear) and seam - 1 <= position <= seam
    :untried => bar != :clear and not was_tested(slips, bar, :clear)
  }

  claim is_earned == warnings(slips, with_clear_under(layers, seam))
    .has(Warning { trouble, inner: min(moved, seam), outer: max(moved, seam) })
}

// In the catalog too, an untested pair is filed under "Never tried" and nowhere else, and one such
// layer is enough to keep a bar from being praised against the whole wall.
pub proof fn facets_never_guess(
  slips: [Slip],
  layers: [Bar],
  pinned: Bar,
  bar: Bar,
  behavior: Behavior,
) {
  require layers.has(pinned) and pinned != bar and layers.last() != bar
  require not was_tested(slips, pinned, bar)

  spec candidate = Candidate(slips, layers, bar)
  claim candidate.fits(:against(:layer(pinned), behavior)) == (behavior == :untried)
  claim candidate.fits(:against(:whole_wall, :untried))
  claim not candidate.fits(:against(:whole_wall, :quiet))
  claim not candidate.fits(:against(:whole_wall, :moves_alike))
}

// The harm to avoid is a ruined vase that the catalog recommended. A bar is said to sit quietly
// just when pinning it would bring no warning at all.
pub proof fn a_quiet_bar_is_safe(slips: [Slip], layers: [Bar], bar: Bar) {
  require not layers.is_empty() and layers.last() != bar

  spec due = warnings(slips, with_layer(layers, bar))
  claim Candidate(slips, layers, bar).fits(:against(:whole_wall, :quiet))
    == every warning in due { warning.outer != layers.size }

  facets_foretell_the_warnings(slips, layers, bar, :cracked)
  facets_foretell_the_warnings(slips, layers, bar, :darkens)
  facets_foretell_the_warnings(slips, layers, bar, :untried)
}

// A bar is filed under a trouble just when pinning it would bring that warning.
pub proof fn facets_foretell_the_warnings(
  slips: [Slip],
  layers: [Bar],
  bar: Bar,
  trouble: Trouble,
) {
  require layers.last() != bar

  spec due = warnings(slips, with_layer(layers, bar))
  claim Candidate(slips, layers, bar).fits(:against(:whole_wall, filed_under(trouble)))
    == warns_of(due, trouble, layers.size)

  prove every inner in 0..layers.size {
    due.has(Warning { trouble, inner, outer: layers.size })
      == (layers[inner] != bar
        and next_reading(slips, layers, layers[inner], bar).has(trouble)
        and (trouble != :darkens or inner == layers.size - 1))
  }
}

// Whether a warning sets the layer at `outer` against any layer inside it.
spec fn warns_of(due: [Warning], trouble: Trouble, outer: Size) -> Bool {
  any inner in 0..outer { due.has(Warning { trouble, inner, outer }) }
}

// Whether a warning sets the layer at `position` against any layer of `color`, on either side.
spec fn warns_with(
  due: [Warning],
  layers: [Bar],
  position: Size,
  trouble: Trouble,
  color: Bar,
) -> Bool {
  any other in 0..layers.size {
    layers[other] == color
      and due.has(Warning { trouble, inner: min(other, position), outer: max(other, position) })
  }
}

// The harm to avoid is a warning that she hears of only after the press. A card, a form or "Add a
// layer of clear" names a color under a trouble just when the new layer gets that warning with it.
pub proof fn a_pin_foretells_its_warnings(
  slips: [Slip],
  layers: [Bar],
  bar: Bar,
  trouble: Trouble,
  color: Bar,
) {
  require layers.last() != bar

  spec after = with_layer(layers, bar)
  claim Candidate(slips, layers, bar).partners(filed_under(trouble)).has(color)
    == warns_with(warnings(slips, after), after, layers.size, trouble, color)

  a_layer_is_warned_as_it_reads(slips, after, layers.size, trouble, color)
}

// So does "Put clear between", for the colors on both sides of it.
pub proof fn clear_between_foretells_its_warnings(
  slips: [Slip],
  layers: [Bar],
  seam: Size,
  trouble: Trouble,
  color: Bar,
) {
  require 0 < seam < layers.size

  spec after = with_clear_under(layers, seam)
  claim Candidate.clear_under(slips, layers, seam).partners(filed_under(trouble)).has(color)
    == warns_with(warnings(slips, after), after, seam, trouble, color)

  spec reading = seam_reading(slips, layers, color, seam)
  spec is_partner = layers.has(color) and color != :clear
  spec candidate = Candidate.clear_under(slips, layers, seam)
  prove candidate.readings.has(reading) == is_partner
  prove candidate.partners(filed_under(trouble)).has(color) == (is_partner and reading.has(trouble))
  prove after[seam - 1] == layers[seam - 1] and after[seam + 1] == layers[seam]
  prove color == :clear or after.has(color) == layers.has(color)
  a_layer_is_warned_as_it_reads(slips, after, seam, trouble, color)
}

proof fn a_layer_is_warned_as_it_reads(
  slips: [Slip],
  layers: [Bar],
  position: Size,
  trouble: Trouble,
  color: Bar,
) {
  require position < layers.size

  spec bar = layers[position]
  spec is_touching = layers.get(position - 1) == color or layers.get(position + 1) == color
  spec reading = Reading { partner: color, is_touching, found: findings(slips, color, bar) }
  claim warns_with(warnings(slips, layers), layers, position, trouble, color)
    == (layers.has(color) and color != bar and reading.has(trouble))

  order_does_not_matter(slips, color, bar)
}

// The claims above look only at the new layer's warnings, which is enough because the rest stay.
pub proof fn pinning_keeps_the_other_warnings(
  slips: [Slip],
  layers: [Bar],
  bar: Bar,
  warning: Warning,
) {
  require warning.outer != layers.size
  claim warnings(slips, with_layer(layers, bar)).has(warning)
    == warnings(slips, layers).has(warning)
}
