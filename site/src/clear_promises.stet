// What "Only needs clear" and "Pin with clear" promise, for any slips, any wall and any place.
import ./bars { Bar }
import ./facets { Candidate }
import ./places { Gap }
import ./promises { warns_of }
import ./slips { Slip, has_cracked, has_darkened, was_tested }
import ./wall {
  Reading, Trouble, Warning, cased_in_clear, is_due, only_needs_clear, reading_in, readings,
  warnings,
}

// "Pin with clear" puts in the bar, and a layer of clear on just those sides where a plain pin
// would be warned that it darkens.
pub proof fn clear_goes_just_where_it_darkens(slips: [Slip], gap: Gap, bar: Bar) {
  require gap.admits(bar)

  spec at = gap.inner.size
  spec due = warnings(slips, gap.filled_with(bar))
  spec is_under = due.has(Warning { trouble: :darkens, inner: at - 1, outer: at })
  spec is_over = due.has(Warning { trouble: :darkens, inner: at, outer: at + 1 })
  claim cased_in_clear(slips, gap, bar)
    == gap.inner + clear_if(is_under) + [bar] + clear_if(is_over) + gap.outer
}

spec fn clear_if(is_needed: Bool) -> [Bar] {
  if is_needed { [Bar.clear] } else { [] }
}

// The harm to avoid is a cure that spoils the vase. A bar only needs clear just when a plain pin
// would darken, and "Pin with clear" adds no layer that has a warning.
pub proof fn a_pin_with_clear_is_safe(slips: [Slip], gap: Gap, bar: Bar) {
  spec after = cased_in_clear(slips, gap, bar)
  spec (from, to) = (gap.inner.size, after.size - gap.outer.size)
  claim Candidate(slips, gap, bar).needs_clear
    == (gap.admits(bar)
      and warns_of(warnings(slips, gap.filled_with(bar)), :darkens, from)
      and every warning in warnings(slips, after) {
        not (from <= warning.inner < to or from <= warning.outer < to)
      })

  needs_clear_by_its_slips(slips, gap, bar)
  if gap.admits(bar) { a_plain_pin_darkens_by_its_slips(slips, gap, bar) }
  if stains(slips, gap.inner.last(), bar) or stains(slips, gap.outer.first(), bar) {
    a_cased_bar_is_warned_by_its_slips(slips, gap, bar, after)
  }
}

// Nor does it add a warning among the other layers. They have those that a plain pin leaves them.
pub proof fn a_pin_with_clear_keeps_the_other_warnings(
  slips: [Slip],
  gap: Gap,
  bar: Bar,
  trouble: Trouble,
  inner: Size,
  outer: Size,
) {
  require inner != gap.inner.size and outer != gap.inner.size

  spec (plain, after) = (gap.filled_with(bar), cased_in_clear(slips, gap, bar))
  spec added = after.size - plain.size
  spec moved = Warning {
    trouble,
    inner: if inner < gap.inner.size { inner } else { inner + added },
    outer: if outer < gap.inner.size { outer } else { outer + added },
  }

  claim warnings(slips, after).has(moved)
    == warnings(slips, plain).has(Warning { trouble, inner, outer })
}

spec fn stains(slips: [Slip], neighbor: Bar?, bar: Bar) -> Bool {
  neighbor is some(color) and has_darkened(slips, color, bar)
}

// Whether the two can be in one wall, so long as they don't touch.
spec fn holds(slips: [Slip], color: Bar, bar: Bar) -> Bool {
  color == bar or (was_tested(slips, color, bar) and not has_cracked(slips, color, bar))
}

spec fn all_hold(slips: [Slip], layers: [Bar], bar: Bar) -> Bool {
  every color in layers { holds(slips, color, bar) }
}

// "Only needs clear", said from the slips alone.
pub spec fn is_cured_by_clear(slips: [Slip], gap: Gap, bar: Bar) -> Bool {
  (under, over) = (gap.inner.last(), gap.outer.first())
  (stains(slips, under, bar) or stains(slips, over, bar))
    and all_hold(slips, gap.inner + gap.outer, bar)
    and all_hold(slips, gap.inner + gap.outer, :clear)
    and holds(slips, bar, :clear)
    and not has_darkened(slips, bar, :clear)
    and not (stains(slips, under, bar) and stains(slips, under, :clear))
    and not (stains(slips, over, bar) and stains(slips, over, :clear))
}

pub proof fn needs_clear_by_its_slips(slips: [Slip], gap: Gap, bar: Bar) {
  claim Candidate(slips, gap, bar).needs_clear
    == (gap.admits(bar) and is_cured_by_clear(slips, gap, bar))

  if gap.admits(bar) {
    readings_show_the_cure(slips, gap, bar, readings(slips, gap, bar))
  }
}

proof fn readings_show_the_cure(slips: [Slip], gap: Gap, bar: Bar, found: [Reading]) {
  spec staying = gap.inner + gap.outer

  require gap.admits(bar)
  require every color in staying {
    color == bar or found.has(reading_in(slips, gap, color, bar))
  }

  require every it in found {
    it.partner != bar and staying.has(it.partner) and it == reading_in(slips, gap, it.partner, bar)
  }

  claim only_needs_clear(slips, bar, found) == is_cured_by_clear(slips, gap, bar)

  spec (under, over) = (gap.inner.last(), gap.outer.first())
  prove if under is some(color) { found.has(reading_in(slips, gap, color, bar)) }
  prove if over is some(color) { found.has(reading_in(slips, gap, color, bar)) }
  prove found.any(it => it.has(:darkens)) == (stains(slips, under, bar) or stains(slips, over, bar))
  prove found.any(it => it.has(:cracked) or it.has(:untried)) == not all_hold(slips, staying, bar)
  if only_needs_clear(slips, bar, found) {
    prove holds(slips, bar, :clear) and not has_darkened(slips, bar, :clear)
    prove every it in found { holds(slips, it.partner, :clear) }
    prove every it in found {
      not (it.has(:darkens) and has_darkened(slips, it.partner, :clear))
    }

    prove all_hold(slips, staying, :clear)
  }
}

proof fn a_plain_pin_darkens_by_its_slips(slips: [Slip], gap: Gap, bar: Bar) {
  require gap.admits(bar)

  spec (at, due) = (gap.inner.size, warnings(slips, gap.filled_with(bar)))
  claim warns_of(due, :darkens, at)
    == (stains(slips, gap.inner.last(), bar) or stains(slips, gap.outer.first(), bar))

  prove due.has(Warning { trouble: :darkens, inner: at - 1, outer: at })
    == stains(slips, gap.inner.last(), bar)
  prove due.has(Warning { trouble: :darkens, inner: at, outer: at + 1 })
    == stains(slips, gap.outer.first(), bar)
}

spec fn is_unwarned(slips: [Slip], layers: [Bar], position: Int) -> Bool {
  every warning: Warning {
    if is_due(slips, layers, warning) { warning.inner != position and warning.outer != position }
  }
}

proof fn a_layer_is_warned_by_its_slips(slips: [Slip], layers: [Bar], position: Int) {
  require 0 <= position < layers.size

  spec bar = layers[position]
  claim is_unwarned(slips, layers, position)
    == (all_hold(slips, layers, bar)
      and not stains(slips, layers.get(position - 1), bar)
      and not stains(slips, layers.get(position + 1), bar))

  prove every other in 0..layers.size {
    (inner, outer) = (min(other, position), max(other, position))
    holds(slips, layers[other], bar)
      == not (is_due(slips, layers, Warning { trouble: :cracked, inner, outer })
        or is_due(slips, layers, Warning { trouble: :untried, inner, outer }))
  }

  prove stains(slips, layers.get(position - 1), bar)
    == is_due(slips, layers, Warning { trouble: :darkens, inner: position - 1, outer: position })
  prove stains(slips, layers.get(position + 1), bar)
    == is_due(slips, layers, Warning { trouble: :darkens, inner: position, outer: position + 1 })
}

// The new layers are at `first`, `middle` and `last`. The bar is the middle one, and is also the
// first or the last if it needs clear on one side only.
proof fn a_cased_bar_is_warned_by_its_slips(slips: [Slip], gap: Gap, bar: Bar, after: [Bar]) {
  spec is_under = stains(slips, gap.inner.last(), bar)
  spec is_over = stains(slips, gap.outer.first(), bar)

  require is_under or is_over
  require after == gap.inner + clear_if(is_under) + [bar] + clear_if(is_over) + gap.outer

  spec (first, last) = (gap.inner.size, after.size - gap.outer.size - 1)
  spec middle = if is_under { first + 1 } else { first }
  claim is_cured_by_clear(slips, gap, bar)
    == (is_unwarned(slips, after, first)
      and is_unwarned(slips, after, middle)
      and is_unwarned(slips, after, last))

  prove holds(slips, bar, :clear) == holds(slips, :clear, bar)
  prove has_darkened(slips, bar, :clear) == has_darkened(slips, :clear, bar)
  a_layer_is_warned_by_its_slips(slips, after, first)
  a_layer_is_warned_by_its_slips(slips, after, middle)
  a_layer_is_warned_by_its_slips(slips, after, last)
}
