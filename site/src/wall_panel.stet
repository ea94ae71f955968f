// The wall's layers, and the warnings about them.
import icons { Icon }
import extra/sortable { Sortable }
import ./bars { Bar }
import ./clear_button { ClearButton }
import ./cross_section { CrossSection }
import ./facets { filed_under }
import ./hunt { PlacePicker, ReplaceButton }
import ./layer_rows { LayerRow, rows_for }
import ./logbook
import ./marks { BehaviorIcon, Dot }
import ./new_slip { NewSlip }
import ./opened
import ./piece
import ./swatch { SwatchKey }
import ./wall { Remark, Trouble, Warning, bars_in }

// The untested pair whose slip she's writing.
var recording: (Bar, Bar)? = none

// `on.replace` hears that she has chosen, from a warning, a layer to replace.
pub view WallPanel(on.replace) {
  <div class="wall-panel">
    <header>
      <div class="title"><h2>"The wall"</h2><WarningCount/></div>
      <button class="ghost small" disabled={not piece.can_undo} on.click={piece.undo_change()}>
        <Icon name={icons.undo_2}/>"Undo"
      </button>
      <button class="ghost small" disabled={piece.layers.is_empty()} on.click={piece.start_over()}>
        "Start over"
      </button>
    </header>
    <CrossSection layers={piece.layers} warnings={piece.warnings} place={piece.place}/>
    if piece.layers.is_empty() {
      <p class="invitation">
        "Nothing on the pipe yet. Pin any bar as the first layer, and the wall grows outward from it."
      </p>
      <button class="primary" on.click={piece.pin(:canary)}>
        <Dot bar={:canary}/>"Start with Canary yellow"
      </button>
      <SwatchKey/>
    } else {
      <PlacePicker/>
      <Layers/>
      <ClearButton place={:outside} warnings_id="clear-outermost">
        <Icon name={icons.plus}/>"Add a layer of clear"
      </ClearButton>
    }
    <div aria-live="polite"><Warnings on.replace={on.replace()}/></div>
    for remark in piece.remarks key remark { <RemarkNote remark={remark}/> }
  </div>
}

pub view WarningCount() {
  if piece.warnings.first() is some(worst) {
    <span class="alarm tone-{worst.trouble.name}">
      {piece.warnings.size.with_noun("warning", "warnings")}
    </span>
  }
}

// The page draws this apart from the panel, which goes into a drawer when a tablet is turned.
pub view SlipForWarning() {
  if @recording is some((inner, outer)) {
    <NewSlip bar={inner} suggested={outer} on.close={@recording = none}/>
  }
}

view Layers() {
  var earlier: List<LayerRow> = []
  live rows = rows_for(piece.layers, @earlier)

  task remember_rows {
    restart on piece.layers

    @earlier = @rows
  }

  // The wall alone doesn't show which layer of a bar has moved.
  fn drop(move: sortable.Move<Int>) {
    move.apply(edit @earlier, row => row.id)
    piece.move_layer(move.from.index, move.to.index)
  }

  <Sortable
    class="layers"
    items={@rows}
    id={it => it.id}
    name={it => it.bar.title}
    label="Layers, from the inside out"
    on.move={drop(value)}
  >
    view row(layer) {
      position = @rows.find(layer) else return

      <span class="layer">
        <span class="typed">"{position + 1}"</span>
        <Dot bar={layer.bar}/>
        <button
          class="plain layer-name"
          aria-label="Open layer {position + 1}, {layer.bar.title}"
          on.click={opened.open(layer.bar)}
        >
          {layer.bar.title}
        </button>
        // A neighbor of the same bar may take over this row. The key gives it a new button, which
        // ignores the second half of a double click.
        <button
          key={piece.layers.size}
          class="ghost icon small"
          aria-label="Remove layer {position + 1}, {layer.bar.title}"
          on.click={piece.unpin(position)}
        >
          <Icon name={icons.x}/>
        </button>
      </span>
    }
  </Sortable>
}

view Warnings(on.replace) {
  <ul class="notices">
    for warning in piece.warnings key warning {
      <WarningNote warning={warning} on.replace={on.replace()}/>
    }
    if piece.warnings.is_empty() and bars_in(piece.layers).size > 1 { <NoWarnings/> }
  </ul>
}

// A slip that can't be read may be the one that says this wall cracks.
view NoWarnings() {
  if not logbook.has_unreadable {
    <li class="notice tone-quiet">
      <BehaviorIcon behavior={:quiet}/>
      <div>
        <strong>"This wall sits quietly."</strong>
        <small>"Every pair has been tested. None cracked, and none that touch darkened."</small>
      </div>
    </li>
  } else {
    <li class="notice tone-untried">
      <BehaviorIcon behavior={:untried}/>
      <div>
        <strong>"No warning from the slips that can be read."</strong>
        <small>"What can’t be read may be about this wall. It’s at the top of the page."</small>
      </div>
    </li>
  }
}

table complaint(trouble: Trouble) -> Str {
  :cracked => "cracked in testing"
  :darkens => "darken where they touch"
  :untried => "have never been tried together"
}

view WarningNote(warning: Warning, on.replace) {
  inner = piece.layers.get(warning.inner) else return
  outer = piece.layers.get(warning.outer) else return
  numbers = "{warning.inner + 1} and {warning.outer + 1}"

  <li class="notice tone-{warning.trouble.name}">
    <BehaviorIcon behavior={filed_under(warning.trouble)}/>
    <div>
      <strong>"{inner.title} and {outer.title} {complaint(warning.trouble)}."</strong>
      <small>
        "Layers {numbers}."
        if warning.trouble == :cracked { " Clear between them won’t help." }
      </small>
      if warning.trouble == :untried {
        <button
          class="small"
          aria-label="Record a test of layers {numbers}"
          on.click={@recording = (inner, outer)}
        >
          "Record a test"
        </button>
      }
      if warning.trouble == :darkens and inner != :clear and outer != :clear {
        <ClearButton
          place={:under(warning.outer)}
          warnings_id="clear-under-{warning.outer}"
          aria-label="Put clear between layers {numbers}"
        >
          "Put clear between"
        </ClearButton>
      }
      <div class="replacements">
        <ReplaceButton position={warning.inner} bar={inner} on.choose={on.replace()}/>
        <ReplaceButton position={warning.outer} bar={outer} on.choose={on.replace()}/>
      </div>
    </div>
  </li>
}

view RemarkNote(remark: Remark) {
  <p class="handwriting remark">
    match remark {
      :kept_apart(
        inner, outer,
      ) => "The glass between {inner.title} and {outer.title} keeps them clean."
      :moved_differently(
        inner, outer,
      ) => "{inner.title} and {outer.title} moved differently when hot."
    }
  </p>
}
