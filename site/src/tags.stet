// The tags that say how a bar would behave as the next layer.
import icons { Icon }
import ./bars { Bar }
import ./facets { Behavior, Candidate }
import ./logbook
import ./marks { BehaviorIcon }

const worst_first: List<Behavior> = [:cracked, :darkens, :untried, :quiet, :moves_alike]

pub view Tags(candidate: Candidate) {
  live kept_apart = candidate.kept_apart_from()

  <ul class="tags">
    for behavior in worst_first if candidate.behaves(:whole_wall, behavior) {
      <li class="tone-{behavior.name}">
        <BehaviorIcon behavior={behavior}/>{wording(candidate, behavior)}
      </li>
    }
    if not @kept_apart.is_empty() {
      <li><Icon name={icons.shield}/>"Kept apart from {titles(@kept_apart)}"</li>
    }
  </ul>
}

fn wording(candidate: Candidate, behavior: Behavior) -> Text {
  names = titles(candidate.partners(behavior))
  match behavior {
    :cracked => "Cracked with {names}"
    :darkens => "Darkens on {names}"
    :untried => "Never tried with {names}"
    :quiet | :moves_alike => logbook.label_for(behavior)
  }
}

fn titles(bars: [Bar]) -> Text { bars.map(bar => bar.title).join(", ") }
