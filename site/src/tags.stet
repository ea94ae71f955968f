// The tags that say how a bar would behave as the next layer.
import icons { Icon }
import ./facets { Behavior, Candidate }
import ./marks { BehaviorIcon }
import ./wall { Reading }

const worst_first: List<Behavior> = [:cracked, :darkens, :untried, :quiet, :moves_alike]

pub view Tags(candidate: Candidate) {
  live kept_apart = candidate.readings.filter(reading => reading.is_kept_apart())

  <ul class="tags">
    for behavior in worst_first if candidate.behaves(:whole_wall, behavior) {
      <li class="tone-{behavior.name}">
        <BehaviorIcon behavior={behavior}/>{wording(candidate, behavior)}
      </li>
    }
    if not @kept_apart.is_empty() {
      <li><Icon name={icons.shield}/>"Kept apart from {partners(@kept_apart)}"</li>
    }
  </ul>
}

fn wording(candidate: Candidate, behavior: Behavior) -> Text {
  names = partners(candidate.readings.filter(reading => behavior.is_in(reading)))
  match behavior {
    :cracked => "Cracked with {names}"
    :darkens => "Darkens on {names}"
    :untried => "Never tried with {names}"
    :quiet | :moves_alike => behavior.label
  }
}

fn partners(readings: [Reading]) -> Text {
  readings.map(reading => reading.partner.title).join(", ")
}
