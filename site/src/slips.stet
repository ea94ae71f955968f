// A test slip records one firing of two bars. The slips are all that the page knows about a pair:
// it never guesses from a bar's stiffness or hue.
import json { Json }
import time
import ./bars { Bar }

// The bars were melted against each other, so it doesn't matter which is named first.
pub data Slip {
  first: Bar,
  second: Bar,
  day: time.Date,
  moved_alike: Bool = false,
  darkened: Bool = false,
  cracked: Bool = false,
  note: Text = "",
} where first != second

pub Slip is Json

pub fn Slip.is_for(self, one: Bar, other: Bar) -> Bool {
  // The spec functions call this too, so it needs a claim of its own.
  claim result == is_permutation([one, other], [@first, @second])

  (@first == one and @second == other) or (@first == other and @second == one)
}

// The other bar on the slip, or none if `bar` isn't on it.
pub fn Slip.partner_of(self, bar: Bar) -> Bar? {
  claim every other: Bar { (result == other) == @is_for(bar, other) }

  if @first == bar { @second } else if @second == bar { @first } else { none }
}

pub spec fn was_tested(slips: [Slip], one: Bar, other: Bar) -> Bool {
  any slip in slips { slip.is_for(one, other) }
}

pub spec fn has_cracked(slips: [Slip], one: Bar, other: Bar) -> Bool {
  any slip in slips { slip.is_for(one, other) and slip.cracked }
}

pub spec fn has_darkened(slips: [Slip], one: Bar, other: Bar) -> Bool {
  any slip in slips { slip.is_for(one, other) and slip.darkened }
}

pub spec fn always_moved_alike(slips: [Slip], one: Bar, other: Bar) -> Bool {
  every slip in slips {
    if slip.is_for(one, other) { slip.moved_alike }
  }
}

// What all of a pair's slips add up to.
pub data Findings { moves_alike: Bool, darkens: Bool, cracked: Bool }

// Returns none for a pair that nobody has tested. Where slips disagree the worse one counts, since
// a pair that cracked once may crack again.
pub fn findings(slips: [Slip], one: Bar, other: Bar) -> Findings? {
  claim (result is none) == not was_tested(slips, one, other)
  claim (result?.cracked else false) == has_cracked(slips, one, other)
  claim (result?.darkens else false) == has_darkened(slips, one, other)
  claim if result is some(found) { found.moves_alike == always_moved_alike(slips, one, other) }

  if not slips.any(slip => slip.is_for(one, other)) { return none }
  Findings {
    moves_alike: not slips.any(slip => slip.is_for(one, other) and not slip.moved_alike),
    darkens: slips.any(slip => slip.is_for(one, other) and slip.darkened),
    cracked: slips.any(slip => slip.is_for(one, other) and slip.cracked),
  }
}

pub proof fn order_does_not_matter(slips: [Slip], one: Bar, other: Bar) {
  claim findings(slips, one, other) == findings(slips, other, one)
}

pub fn never_tried_with(slips: [Slip], bar: Bar) -> List<Bar> {
  claim every other: Bar {
    result.has(other) == (other != bar and not was_tested(slips, bar, other))
  }

  Bar.all.filter(other => other != bar and findings(slips, bar, other) is none)
}
