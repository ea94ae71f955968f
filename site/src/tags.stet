// The tags that say how a bar would behave as a new layer.
import icons { Icon }
import ./bars { Bar }
import ./behavior_words { label_for }
import ./facets { Behavior, Candidate, filed_under }
import ./marks { BehaviorIcon }
import ./wall { Trouble }

const worst_first: List<Behavior> = [:cracked, :darkens, :untried, :quiet, :moves_alike]

pub view Tags(candidate: Candidate) {
  live kept_apart = candidate.kept_apart_from()

  <ul class="tags">
    for behavior in worst_first if candidate.behaves(:whole_wall, behavior) {
      <li class="tone-{behavior.name}">
        <BehaviorIcon behavior={behavior}/>{wording(candidate, behavior)}
      </li>
    }
    if not @kept_apart.is_empty() {
      <li><Icon name={icons.shield}/>"Kept apart from {titles(@kept_apart)}"</li>
    }
  </ul>
}

fn wording(candidate: Candidate, behavior: Behavior) -> Text {
  names = titles(candidate.partners(behavior))
  match behavior {
    :cracked => "Cracked with {names}"
    :darkens => "Darkens on {names}"
    :untried => "Never tried with {names}"
    :quiet | :moves_alike => label_for(behavior)
  }
}

// A new layer's warnings alone. These name the bar, since they may stand by other colors.
pub view WarningTags(id: HtmlName, candidate: Candidate) {
  <ul id={id} class="tags">
    for trouble in Trouble.all {
      partners = candidate.partners(filed_under(trouble))
      if partners.is_empty() { continue }
      <li class="tone-{trouble.name}">
        <BehaviorIcon behavior={filed_under(trouble)}/>
        "{candidate.bar.title} {verb_for(trouble)} {titles(partners)}"
      </li>
    }
  </ul>
}

table verb_for(trouble: Trouble) -> Str {
  :cracked => "cracked with"
  :darkens => "darkens on"
  :untried => "has never been tried with"
}

fn titles(bars: [Bar]) -> Text { bars.map(bar => bar.title).join(", ") }
