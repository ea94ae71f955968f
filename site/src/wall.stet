// The rules of a vessel's wall, which is a list of layers from the inside out.
import ./bars { Bar }
import ./places { Gap }
import ./slips { Findings, Slip, findings, has_cracked, has_darkened, was_tested }

// The worst comes first.
pub type Trouble = cracked | darkens | untried

// How some bar stands with `partner`. `found` is none if nobody has tested the two.
pub data Reading { key partner: Bar, is_touching: Bool, found: Findings? }

pub fn Reading.has(self, trouble: Trouble) -> Bool {
  found = @found else return trouble == :untried
  match trouble {
    :cracked => found.cracked
    :darkens => found.darkens and @is_touching
    :untried => false
  }
}

pub fn Reading.is_quiet(self) -> Bool { not (@has(:cracked) or @has(:darkens) or @has(:untried)) }

pub fn Reading.moves_alike(self) -> Bool { @found?.moves_alike else false }

// Whether the two would darken, if there weren't glass between them.
pub fn Reading.is_kept_apart(self) -> Bool { (@found?.darkens else false) and not @is_touching }

// Each bar that's in the wall, once, from the inside out.
pub fn bars_in(layers: [Bar]) -> List<Bar> {
  claim every bar: Bar { result.has(bar) == layers.has(bar) }
  claim every later in 0..result.size {
    every earlier in 0..later { result[earlier] != result[later] }
  }

  var bars = List<Bar>()
  for bar in layers {
    if not bars.has(bar) { bars.push(bar) }
  }

  bars
}

// How `bar` would stand with `partner`, which stays in the wall, if it went in the gap.
pub fn reading_in(slips: [Slip], gap: Gap, partner: Bar, bar: Bar) -> Reading {
  Reading { partner, is_touching: gap.touches(partner), found: findings(slips, partner, bar) }
}

// The same for each other bar that stays.
pub fn readings(slips: [Slip], gap: Gap, bar: Bar) -> List<Reading> {
  claim every partner in gap.staying() {
    partner == bar or result.has(reading_in(slips, gap, partner, bar))
  }

  claim every reading in result {
    reading.partner != bar
      and gap.staying().has(reading.partner)
      and reading == reading_in(slips, gap, reading.partner, bar)
  }

  partners = bars_in(gap.staying()).filter(partner => partner != bar)
  partners.map(partner => reading_in(slips, gap, partner, bar))
}

// Whether darkening is the only trouble in a bar's readings, and clear on each side where it
// darkens would have none of its own. That clear touches the bar and the colors that it darkens
// with.
pub fn only_needs_clear(slips: [Slip], bar: Bar, found: [Reading]) -> Bool {
  found.any(it => it.has(:darkens))
    and not found.any(it => it.has(:cracked) or it.has(:untried))
    and suits_clear(slips, bar, true)
    and found.all(it => it.partner == :clear or suits_clear(slips, it.partner, it.has(:darkens)))
}

// Clear has no slip with itself, so it doesn't suit clear. More of it is no cure for its darkening.
fn suits_clear(slips: [Slip], partner: Bar, is_touching: Bool) -> Bool {
  Reading { partner, is_touching, found: findings(slips, partner, :clear) }.is_quiet()
}

// `inner` and `outer` are positions in the wall.
pub data Warning { trouble: Trouble, inner: Int, outer: Int }

// This is the brief's rule. Two layers of one bar are the same glass, and not a pair.
pub spec fn is_due(slips: [Slip], layers: [Bar], warning: Warning) -> Bool {
  Warning { trouble, inner, outer } = warning
  if not 0 <= inner < outer < layers.size or layers[inner] == layers[outer] { return false }
  match trouble {
    :cracked => has_cracked(slips, layers[inner], layers[outer])
    :darkens => has_darkened(slips, layers[inner], layers[outer]) and outer == inner + 1
    :untried => not was_tested(slips, layers[inner], layers[outer])
  }
}

// Every warning that's due and no other, with the worst first.
pub fn warnings(slips: [Slip], layers: [Bar]) -> List<Warning> {
  claim every warning: Warning { result.has(warning) == is_due(slips, layers, warning) }

  // A phone's dock shows only the first one's color.
  claim every warning in result { Int(result[0].trouble) <= Int(warning.trouble) }

  var due = List<Warning>()
  for outer in 0..layers.size {
    for inner in 0..outer {
      invariant every warning: Warning {
        due.has(warning)
          == (is_due(slips, layers, warning) and (warning.outer, warning.inner) < (outer, inner))
      }

      due.append(warnings_between(slips, layers, inner, outer))
    }
  }

  due.sorted_by(warning => Int(warning.trouble))
}

fn warnings_between(slips: [Slip], layers: [Bar], inner: Int, outer: Int) -> List<Warning> {
  require 0 <= inner < outer < layers.size
  claim every warning: Warning {
    result.has(warning)
      == (warning.inner == inner and warning.outer == outer and is_due(slips, layers, warning))
  }

  if layers[inner] == layers[outer] { return [] }
  reading = Reading {
    partner: layers[inner],
    is_touching: outer - inner == 1,
    found: findings(slips, layers[inner], layers[outer]),
  }

  Trouble.all
    .filter(trouble => reading.has(trouble))
    .map(trouble => Warning { trouble, inner, outer })
}

// The wall with `bar` in the gap, and a layer of clear on each side where it would darken.
pub fn cased_in_clear(slips: [Slip], gap: Gap, bar: Bar) -> List<Bar> {
  var cased = copy gap
  if would_darken(slips, gap.inner.last(), bar) { cased.inner.push(:clear) }
  if would_darken(slips, gap.outer.first(), bar) { cased.outer.insert(0, :clear) }
  cased.filled_with(bar)
}

fn would_darken(slips: [Slip], neighbor: Bar?, bar: Bar) -> Bool {
  neighbor is some(color) and (findings(slips, color, bar)?.darkens else false)
}

// Something that's worth knowing about two bars in the wall, and falls short of a warning.
pub type Remark = kept_apart(Bar, Bar) | moved_differently(Bar, Bar)

// Wherever it touches another bar, the two have been tested and didn't darken.
spec fn is_clean(slips: [Slip], layers: [Bar], bar: Bar) -> Bool {
  every seam in 1..layers.size {
    (inner, outer) = (layers[seam - 1], layers[seam])
    if inner != outer and (inner == bar or outer == bar) {
      was_tested(slips, inner, outer) and not has_darkened(slips, inner, outer)
    }
  }
}

// The bars that may darken, since they touch one that they darkened with or were never tried with.
fn bars_at_risk(slips: [Slip], layers: [Bar]) -> List<Bar> {
  claim every bar: Bar { result.has(bar) == not is_clean(slips, layers, bar) }

  var at_risk = List<Bar>()
  for seam in 1..layers.size {
    (inner, outer) = (layers[seam - 1], layers[seam])
    if inner != outer and (findings(slips, inner, outer)?.darkens else true) {
      at_risk.extend([inner, outer])
    }
  }

  at_risk
}

// The harm to avoid is a stain on a color that was said to be kept clean.
spec fn is_fair(slips: [Slip], layers: [Bar], remark: Remark) -> Bool {
  :kept_apart(one, other) = remark else return true
  has_darkened(slips, one, other)
    and is_clean(slips, layers, one)
    and is_clean(slips, layers, other)
}

// `has_unreadable` says whether there's a slip that can't be read, which may be about any pair.
pub fn remarks(slips: [Slip], layers: [Bar], has_unreadable: Bool) -> List<Remark> {
  claim every remark in result { is_fair(slips, layers, remark) }
  claim every remark in result { not (has_unreadable and remark is :kept_apart(_, _)) }

  var made = List<Remark>()
  bars = bars_in(layers)
  at_risk = bars_at_risk(slips, layers)
  for at, outer in bars {
    for inner in bars[..at] {
      found = findings(slips, inner, outer) else continue
      if found.darkens and not (has_unreadable or at_risk.has(inner) or at_risk.has(outer)) {
        prove is_fair(slips, layers, :kept_apart(inner, outer))
        made.push(:kept_apart(inner, outer))
      }

      if not found.moves_alike { made.push(:moved_differently(inner, outer)) }
    }
  }

  made
}
