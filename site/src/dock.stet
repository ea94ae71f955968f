// On a narrow screen, the traits and the wall are drawers that open from a bar along the bottom.
import icons { Icon }
import widgets/dialog
import ./browsing
import ./facet_boxes { TraitFacets }
import ./marks { Dot }
import ./piece
import ./wall_panel { WallPanel }
import ./warning_notes { WarningCount }

type Drawer = traits | wall

const most_dots = 4

pub view Dock() {
  var drawer: Drawer? = none

  <div class="dock">
    <button aria-label="Choose traits" on.click={@drawer = :traits}>
      <Icon name={icons.sliders_horizontal}/>"Traits"
    </button>
    <button class="wall-button" on.click={@drawer = :wall}>
      "The wall"
      <span class="dots">
        for position, bar in piece.layers
            if position >= piece.layers.size - most_dots
            key position {
          <Dot bar={bar}/>
        }
      </span>
      <WarningCount/>
    </button>
  </div>
  if @drawer is some(drawer) {
    <dialog.Sheet
      side={:bottom}
      class="drawer"
      aria-label="The {drawer.name}"
      on.close={@drawer = none}
    >
      match drawer {
        :traits => <TraitFacets/>
        :wall => <WallPanel on.replace={@drawer = none}/>
      }
      <button class="primary done" on.click={@drawer = none}>
        "Show {browsing.shown.size.with_noun("bar", "bars")}"
      </button>
    </dialog.Sheet>
  }
}
