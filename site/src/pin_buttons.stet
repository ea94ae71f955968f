// The buttons that pin a bar at the place. A card or a form lays them out and styles them.
import icons { Icon }
import ./facets { Candidate }
import ./marks { NeedsClearIcon }
import ./piece
import ./pin_words { Surface, pin_with_clear_words, pin_words }

// `on.pin` hears a press of either button.
pub view PinButtons(candidate: Candidate, surface: Surface, on.pin) {
  bar = candidate.bar
  plain = pin_words(piece.gap, bar, surface)

  <button
    class="small pin"
    class.primary={surface == :form}
    aria-label={plain.label}
    disabled={not piece.can_pin(bar)}
    on.click={
      piece.pin(bar)
      on.pin()
    }
  >
    <Icon name={icons.pin}/>{plain.text}
  </button>
  if candidate.needs_clear {
    with_clear = pin_with_clear_words(bar, surface)

    <button
      class="small with-clear"
      aria-label={with_clear.label}
      on.click={
        piece.pin_with_clear(bar)
        on.pin()
      }
    >
      <NeedsClearIcon/>{with_clear.text}
    </button>
  }
}
