// What the buttons that pin a bar say.
import ./bars { Bar }
import ./places { Gap }

pub type Surface = card | form

// A card's button has a `label` with the bar's name, which tells it from another card's by ear.
pub data Words { text: Text, label: Text? = none }

pub fn pin_words(gap: Gap, bar: Bar, surface: Surface) -> Words {
  text = outcome(gap, bar)
  match surface {
    :card if gap.is_outside() => Words { text, label: "Pin {bar.title}" }
    :card => Words { text, label: "{bar.title}: {text}" }
    :form if gap.is_outside() => Words { text: "Pin to the wall" }
    :form => Words { text }
  }
}

pub fn pin_with_clear_words(bar: Bar, surface: Surface) -> Words {
  text = "Pin with clear"
  match surface {
    :card => Words { text, label: "{bar.title}: {text}" }
    :form => Words { text }
  }
}

// What a press will do, or why it can't.
fn outcome(gap: Gap, bar: Bar) -> Text {
  if gap.replaced == bar { return "Can’t replace itself" }
  if gap.touches(bar) {
    return if gap.is_outside() { "Pinned outermost" } else { "Can’t go beside itself" }
  }

  if gap.replaced is some(replaced) { "Replace {replaced.title}" } else { "Pin {whereabouts(gap)}" }
}

fn whereabouts(gap: Gap) -> Text {
  over = gap.outer.first() else return "as layer {gap.layer_number()}"
  if gap.inner.is_empty() { return "under {over.title}" }
  "between {gap.inner.size} and {gap.inner.size + 1}"
}
