// The facets: which bars each one fits, which are on offer, and what their counts are.
import ./bars { Bar, Hue, Opacity, Reheating, Stiffness }
import ./places { Gap }
import ./slips { Slip }
import ./wall { Reading, Trouble, bars_in, only_needs_clear, readings }

pub type Behavior = quiet | moves_alike | darkens | needs_clear | cracked | untried

pub table filed_under(trouble: Trouble) -> Behavior {
  :cracked => :cracked
  :darkens => :darkens
  :untried => :untried
}

// What a bar's behavior is judged against.
pub type Subject = whole_wall | layer(Bar)

// Whether its line has a box for this behavior.
pub fn Subject.offers(self, behavior: Behavior) -> Bool {
  self == :whole_wall or behavior != :needs_clear
}

// A wall of a single color needs no second row of facets that repeats the first.
pub fn subjects(layers: [Bar]) -> List<Subject> {
  pinned = bars_in(layers)
  match pinned.size {
    0 => []
    1 => [:whole_wall]
    else => [Subject.whole_wall] + pinned.map(bar => Subject.layer(bar))
  }
}

pub type Facet =
  | hue(Hue)
  | opacity(Opacity)
  | stiffness(Stiffness)
  | reheating(Reheating)
  | against(Subject, Behavior)

fn Facet.shares_trait_with(self, other: Facet) -> Bool {
  match self {
    :hue(_) => other is :hue(_)
    :opacity(_) => other is :opacity(_)
    :stiffness(_) => other is :stiffness(_)
    :reheating(_) => other is :reheating(_)
    :against(_, _) => false
  }
}

// Rivals answer the same question about behavior, so ticking one unticks the other. How a bar moves
// is a question apart from what trouble it gives.
fn Facet.is_rival_of(self, other: Facet) -> Bool {
  self is :against(subject, behavior)
    and other is :against(other_subject, other_behavior)
    and subject == other_subject
    and (behavior == :moves_alike) == (other_behavior == :moves_alike)
}

// A bar as it would be if it were a new layer of the wall.
pub data Candidate { key bar: Bar, readings: List<Reading>, needs_clear: Bool = false }

// A bar that can't be pinned in the gap has no readings.
pub fn Candidate.new(slips: [Slip], gap: Gap, bar: Bar) -> Candidate {
  if not gap.admits(bar) { return Candidate { bar, readings: [] } }
  found = readings(slips, gap, bar)
  Candidate { bar, needs_clear: only_needs_clear(slips, bar, found), readings: found }
}

pub fn shelf(slips: [Slip], gap: Gap) -> List<Candidate> {
  claim result.map(candidate => candidate.bar) == Bar.all
  claim every candidate in result { candidate == Candidate(slips, gap, candidate.bar) }

  Bar.all.map(bar => Candidate(slips, gap, bar))
}

fn Subject.covers(self, reading: Reading) -> Bool {
  self == :whole_wall or self == :layer(reading.partner)
}

// Whether a reading is an example of this behavior.
pub fn Behavior.is_in(self, reading: Reading) -> Bool {
  match self {
    :quiet => reading.is_quiet()
    :moves_alike => reading.moves_alike()
    :darkens => reading.has(:darkens)
    :needs_clear => false  // No one pair shows this.
    :cracked => reading.has(:cracked)
    :untried => reading.has(:untried)
  }
}

// Trouble with one layer is trouble with the wall, but praise has to be earned from every layer.
pub fn Candidate.behaves(self, subject: Subject, behavior: Behavior) -> Bool {
  if behavior == :needs_clear { return subject == :whole_wall and @needs_clear }
  has_example = @readings.any(reading => subject.covers(reading) and behavior.is_in(reading))
  if behavior is not (:quiet | :moves_alike) { return has_example }
  has_example and @readings.all(reading => not subject.covers(reading) or behavior.is_in(reading))
}

// The colors in the wall that it behaves this way with.
pub fn Candidate.partners(self, behavior: Behavior) -> List<Bar> {
  @readings.filter(reading => behavior.is_in(reading)).map(reading => reading.partner)
}

// The colors in the wall that it would darken with, if there weren't glass between them.
pub fn Candidate.kept_apart_from(self) -> List<Bar> {
  @readings.filter(reading => reading.is_kept_apart()).map(reading => reading.partner)
}

pub fn Candidate.fits(self, facet: Facet) -> Bool {
  match facet {
    :hue(hue) => @bar.hue == hue
    :opacity(opacity) => @bar.opacity == opacity
    :stiffness(stiffness) => @bar.stiffness == stiffness
    :reheating(reheating) => @bar.reheating == reheating
    :against(subject, behavior) => @behaves(subject, behavior)
  }
}

// The facets that are chosen, of which no two are rivals.
pub type Ticks { pub readonly facets: List<Facet> }
  claim every one in @facets {
    every other in @facets { one == other or not one.is_rival_of(other) }
  }

pub fn Ticks.new() -> Ticks { Ticks { facets: [] } }

pub fn Ticks.choosing(self, facet: Facet) -> Ticks {
  if @facets.has(facet) { return self }
  Ticks { facets: @facets.filter(other => not other.is_rival_of(facet)) + [facet] }
}

pub fn Ticks.without(self, facet: Facet) -> Ticks {
  Ticks { facets: @facets.filter(other => other != facet) }
}

// Drops the ticks whose boxes this wall doesn't offer, so that nothing filters out of sight. A lone
// color's line is the whole wall's, so its ticks move there.
pub fn Ticks.fitted_to(self, layers: [Bar]) -> Ticks {
  ticks = if bars_in(layers) is [lone] { @extended_to_wall(lone) } else { self }
  offered = subjects(layers)
  Ticks {
    facets: ticks.facets.filter(facet => if facet is :against(subject, _) {
      offered.has(subject)
    } else {
      true
    }),
  }
}

// Also asks of the whole wall whatever is ticked for one color.
fn Ticks.extended_to_wall(self, color: Bar) -> Ticks {
  claim every facet: Facet {
    result.facets.has(facet)
      == ((facet is :against(:whole_wall, asked) and @facets.has(:against(:layer(color), asked)))
        or (@facets.has(facet) and not any other: Behavior {
          @facets.has(:against(:layer(color), other))
            and Facet.against(:whole_wall, other).is_rival_of(facet)
        }))
  }

  added = Behavior.all
    .filter(behavior => @facets.has(:against(:layer(color), behavior)))
    .map(behavior => Facet.against(:whole_wall, behavior))
  Ticks { facets: @facets.filter(facet => not added.any(it => it.is_rival_of(facet))) + added }
}

// A bar has to fit each tick, or else another that's under the same trait.
pub fn Ticks.admits(self, candidate: Candidate) -> Bool {
  @facets.all(
    facet => candidate.fits(facet)
      or @facets.any(other => other.shares_trait_with(facet) and candidate.fits(other))
  )
}

pub fn Ticks.matching(self, candidates: [Candidate]) -> List<Candidate> {
  candidates.filter(candidate => @admits(candidate))
}

// The number that's written beside a facet.
pub fn Ticks.count_for(self, candidates: [Candidate], facet: Facet) -> Int {
  claim result == @choosing(facet).matching(candidates).size
  claim if @facets.has(facet) { result == @matching(candidates).size }

  chosen = @choosing(facet)
  candidates.count(candidate => chosen.admits(candidate))
}
