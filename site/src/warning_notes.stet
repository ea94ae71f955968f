// The wall's warnings, each with what she can do about it.
import ./clear_button { ClearButton }
import ./facets { filed_under }
import ./hunt { ReplaceButton }
import ./logbook
import ./marks { BehaviorIcon }
import ./piece
import ./slip_for_warning { record_a_test }
import ./wall { Trouble, Warning, bars_in }

pub view WarningCount() {
  if piece.warnings.first() is some(worst) {
    <span class="alarm tone-{worst.trouble.name}">
      {piece.warnings.size.with_noun("warning", "warnings")}
    </span>
  }
}

pub view WarningNotes(on.replace) {
  <ul class="notices">
    for warning in piece.warnings key warning {
      <WarningNote warning={warning} on.replace={on.replace()}/>
    }
    if piece.warnings.is_empty() and bars_in(piece.layers).size > 1 { <NoWarnings/> }
  </ul>
}

// A slip that can't be read may be the one that says this wall cracks.
view NoWarnings() {
  if not logbook.has_unreadable {
    <li class="notice tone-quiet">
      <BehaviorIcon behavior={:quiet}/>
      <div>
        <strong>"This wall sits quietly."</strong>
        <small>"Every pair has been tested. None cracked, and none that touch darkened."</small>
      </div>
    </li>
  } else {
    <li class="notice tone-untried">
      <BehaviorIcon behavior={:untried}/>
      <div>
        <strong>"No warning from the slips that can be read."</strong>
        <small>"What can’t be read may be about this wall. It’s at the top of the page."</small>
      </div>
    </li>
  }
}

table complaint(trouble: Trouble) -> Str {
  :cracked => "cracked in testing"
  :darkens => "darken where they touch"
  :untried => "have never been tried together"
}

view WarningNote(warning: Warning, on.replace) {
  inner = piece.layers.get(warning.inner) else return
  outer = piece.layers.get(warning.outer) else return
  numbers = "{warning.inner + 1} and {warning.outer + 1}"

  <li class="notice tone-{warning.trouble.name}">
    <BehaviorIcon behavior={filed_under(warning.trouble)}/>
    <div>
      <strong>"{inner.title} and {outer.title} {complaint(warning.trouble)}."</strong>
      <small>
        "Layers {numbers}."
        if warning.trouble == :cracked { " Clear between them won’t help." }
      </small>
      if warning.trouble == :untried {
        <button
          class="small"
          aria-label="Record a test of layers {numbers}"
          on.click={record_a_test(inner, outer)}
        >
          "Record a test"
        </button>
      }
      if warning.trouble == :darkens and inner != :clear and outer != :clear {
        <ClearButton
          place={:under(warning.outer)}
          warnings_id="clear-under-{warning.outer}"
          aria-label="Put clear between layers {numbers}"
        >
          "Put clear between"
        </ClearButton>
      }
      <div class="replacements">
        <ReplaceButton position={warning.inner} bar={inner} on.choose={on.replace()}/>
        <ReplaceButton position={warning.outer} bar={outer} on.choose={on.replace()}/>
      </div>
    </div>
  </li>
}
