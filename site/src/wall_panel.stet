// The panel that shows the wall: its cross-section, its layers, and what's said about them.
import icons { Icon }
import ./clear_button { ClearButton }
import ./cross_section { CrossSection }
import ./hunt { PlacePicker }
import ./layer_list { LayerList }
import ./marks { Dot }
import ./piece
import ./remark_notes { RemarkNotes }
import ./swatch { SwatchKey }
import ./warning_notes { WarningCount, WarningNotes }

// `on.replace` hears that she has chosen, from a warning, a layer to replace.
pub view WallPanel(on.replace) {
  <div class="wall-panel">
    <header>
      <div class="title"><h2>"The wall"</h2><WarningCount/></div>
      <button class="ghost small" disabled={not piece.can_undo} on.click={piece.undo_change()}>
        <Icon name={icons.undo_2}/>"Undo"
      </button>
      <button class="ghost small" disabled={piece.layers.is_empty()} on.click={piece.start_over()}>
        "Start over"
      </button>
    </header>
    <CrossSection layers={piece.layers} warnings={piece.warnings} place={piece.place}/>
    if piece.layers.is_empty() {
      <p class="invitation">
        "Nothing on the pipe yet. Pin any bar as the first layer, and the wall grows outward from it."
      </p>
      <button class="primary" on.click={piece.pin(:canary)}>
        <Dot bar={:canary}/>"Start with Canary yellow"
      </button>
      <SwatchKey/>
    } else {
      <PlacePicker/>
      <LayerList/>
      <ClearButton place={:outside} warnings_id="clear-outermost">
        <Icon name={icons.plus}/>"Add a layer of clear"
      </ClearButton>
    }
    <div aria-live="polite"><WarningNotes on.replace={on.replace()}/></div>
    <RemarkNotes/>
  </div>
}
