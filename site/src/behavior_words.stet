// What each behavior is called, on its facet and its tag.
import ./facets { Behavior }
import ./logbook

pub fn label_for(behavior: Behavior) -> Str {
  match behavior {
    :quiet => praise("Sits quietly", "Quiet by readable slips")
    :moves_alike => praise("Moves alike", "Alike by readable slips")
    :darkens => "Darkens where they touch"
    :cracked => "Cracked in testing"
    :untried => "Never tried"
  }
}

pub live needs_clear_label = praise("Only needs clear", "Needs only clear by readable slips")

fn praise(plain: Str, hedged: Str) -> Str {
  if logbook.has_unreadable { hedged } else { plain }
}
