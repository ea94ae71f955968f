// What the buttons on cards and forms say.
import ./bars { Bar }
import ./places { Gap }

fn whereabouts(gap: Gap) -> Text {
  over = gap.outer.first() else return "as layer {gap.layer_number()}"
  if gap.inner.is_empty() { return "under {over.title}" }
  "between {gap.inner.size} and {gap.inner.size + 1}"
}

// What a press will do, or why it can't.
pub fn pin_text(gap: Gap, bar: Bar) -> Text {
  if gap.replaced == bar { return "Can’t replace itself" }
  if gap.touches(bar) {
    return if gap.is_outside() { "Pinned outermost" } else { "Can’t go beside itself" }
  }

  if gap.replaced is some(replaced) { "Replace {replaced.title}" } else { "Pin {whereabouts(gap)}" }
}

// The same with the bar's name, which tells one card's button from another's by ear.
pub fn pin_label(gap: Gap, bar: Bar) -> Text {
  if gap.is_outside() { "Pin {bar.title}" } else { "{bar.title}: {pin_text(gap, bar)}" }
}
