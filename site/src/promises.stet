// What the brief promises, proved of the functions that the page calls, for any slips and any wall.
import ./bars { Bar }
import ./slips { Slip, has_cracked, has_darkened, was_tested }
import ./wall { Trouble, Warning, warnings, with_clear_under }

// A pair that nobody has tested is marked as untried and as nothing else, touching or not.
pub proof fn untested_reads_as_untested(slips: [Slip], layers: [Bar], inner: Int, outer: Int) {
  require 0 <= inner < outer < layers.size and layers[inner] != layers[outer]
  require not was_tested(slips, layers[inner], layers[outer])
  claim every trouble: Trouble {
    warnings(slips, layers).has(Warning { trouble, inner, outer }) == (trouble == :untried)
  }
}

// One cracked slip is enough for a warning, whatever lies between the two and whatever other slips
// say.
pub proof fn a_crack_stays(slips: [Slip], slip: Slip, layers: [Bar], inner: Int, outer: Int) {
  require 0 <= inner < outer < layers.size
  require slips.has(slip) and slip.cracked and slip.is_for(layers[inner], layers[outer])
  claim warnings(slips, layers).has(Warning { trouble: :cracked, inner, outer })
}

// Clear between two neighbors lifts the warning that they darken, and neither lifts nor adds
// another about them.
pub proof fn clear_lifts_only_darkening(
  slips: [Slip],
  layers: [Bar],
  inner: Size,
  trouble: Trouble,
) {
  require inner + 1 < layers.size
  claim warnings(slips, with_clear_under(layers, inner + 1))
      .has(Warning { trouble, inner, outer: inner + 2 })
    == (trouble != :darkens
      and warnings(slips, layers).has(Warning { trouble, inner, outer: inner + 1 }))
}
