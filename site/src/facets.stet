// The facets: which are on offer, and which bars each one fits.
import ./bars { Bar, Hue, Opacity, Reheating, Stiffness }
import ./places { Gap }
import ./slips { Slip }
import ./wall { Reading, Trouble, bars_in, only_needs_clear, readings }

// How a bar can behave with one color.
pub type Behavior = quiet | moves_alike | darkens | cracked | untried

pub table filed_under(trouble: Trouble) -> Behavior {
  :cracked => :cracked
  :darkens => :darkens
  :untried => :untried
}

// What a bar's behavior is judged against.
pub type Subject = whole_wall | layer(Bar)

// A wall of a single color needs no second row of facets that repeats the first.
pub fn subjects(layers: [Bar]) -> List<Subject> {
  pinned = bars_in(layers)
  match pinned.size {
    0 => []
    1 => [:whole_wall]
    else => [Subject.whole_wall] + pinned.map(bar => Subject.layer(bar))
  }
}

// "Only needs clear" isn't a Behavior, since no one pair shows it. It's about the whole wall.
pub type Facet =
  | hue(Hue)
  | opacity(Opacity)
  | stiffness(Stiffness)
  | reheating(Reheating)
  | against(Subject, Behavior)
  | needs_clear

// The line of boxes that it's on, or none if it's a trait's.
pub fn Facet.subject(self) -> Subject? {
  match self {
    :hue(_) | :opacity(_) | :stiffness(_) | :reheating(_) => none
    :against(subject, _) => subject
    :needs_clear => Subject.whole_wall
  }
}

// A bar as it would be if it were a new layer of the wall.
pub data Candidate { key bar: Bar, readings: List<Reading>, needs_clear: Bool = false }

// A bar that can't be pinned in the gap has no readings.
pub fn Candidate.new(slips: [Slip], gap: Gap, bar: Bar) -> Candidate {
  if not gap.admits(bar) { return Candidate { bar, readings: [] } }
  found = readings(slips, gap, bar)
  Candidate { bar, needs_clear: only_needs_clear(slips, bar, found), readings: found }
}

pub fn shelf(slips: [Slip], gap: Gap) -> List<Candidate> {
  claim result.map(candidate => candidate.bar) == Bar.all
  claim every candidate in result { candidate == Candidate(slips, gap, candidate.bar) }

  Bar.all.map(bar => Candidate(slips, gap, bar))
}

fn Subject.covers(self, reading: Reading) -> Bool {
  self == :whole_wall or self == :layer(reading.partner)
}

// Whether a reading is an example of this behavior.
pub fn Behavior.is_in(self, reading: Reading) -> Bool {
  match self {
    :quiet => reading.is_quiet()
    :moves_alike => reading.moves_alike()
    :darkens => reading.has(:darkens)
    :cracked => reading.has(:cracked)
    :untried => reading.has(:untried)
  }
}

// Trouble with one layer is trouble with the wall, but praise has to be earned from every layer.
pub fn Candidate.behaves(self, subject: Subject, behavior: Behavior) -> Bool {
  has_example = @readings.any(reading => subject.covers(reading) and behavior.is_in(reading))
  if behavior is not (:quiet | :moves_alike) { return has_example }
  has_example and @readings.all(reading => not subject.covers(reading) or behavior.is_in(reading))
}

// The colors in the wall that it behaves this way with.
pub fn Candidate.partners(self, behavior: Behavior) -> List<Bar> {
  @readings.filter(reading => behavior.is_in(reading)).map(reading => reading.partner)
}

// The colors in the wall that it would darken with, if there weren't glass between them.
pub fn Candidate.kept_apart_from(self) -> List<Bar> {
  @readings.filter(reading => reading.is_kept_apart()).map(reading => reading.partner)
}

pub fn Candidate.fits(self, facet: Facet) -> Bool {
  match facet {
    :hue(hue) => @bar.hue == hue
    :opacity(opacity) => @bar.opacity == opacity
    :stiffness(stiffness) => @bar.stiffness == stiffness
    :reheating(reheating) => @bar.reheating == reheating
    :against(subject, behavior) => @behaves(subject, behavior)
    :needs_clear => @needs_clear
  }
}
