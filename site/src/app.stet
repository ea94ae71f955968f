import widgets/dialog
import widgets/toasts
import ./bar_form { BarForm }
import ./opened
import ./bars { Bar }
import ./catalog { Catalog }
import ./dock { Dock }
import ./facet_boxes { TraitFacets }
import ./slip_for_warning { SlipForWarning }
import ./storage_alerts { StorageAlerts }
import ./swatch { SwatchGradients }
import ./wall_panel { WallPanel }

const three_columns = "(min-width: 66rem)"

var is_wide = Window.matches_media(three_columns)

task follow_width {
  loop {
    await Window.wait_for(["resize"])
    @is_wide = Window.matches_media(three_columns)
  }
}

view Page() {
  <div class="studio light">
    <SwatchGradients/>
    <Masthead/>
    <StorageAlerts/>
    <main class.is-wide={@is_wide}>
      if @is_wide {
        <aside class="rail" aria-label="Traits"><TraitFacets/></aside>
      }
      <section class="shelf" aria-label="Catalog" tabindex="-1"><Catalog/></section>
      if @is_wide {
        <aside class="wall" aria-label="The wall" tabindex="-1"><WallPanel/></aside>
      } else {
        <Dock/>
      }
    </main>
    if opened.bar is some(bar) { <BarForm key={bar.name} bar={bar}/> }
    <SlipForWarning/>
    <dialog.ConfirmDialog/>
    <toasts.ToastList/>
  </div>
}

view Masthead() {
  <header class="masthead">
    <hgroup>
      <h1>"Color Bar Test Slips"</h1>
      <p>"Which colors fight, before you’ve gathered the glass."</p>
    </hgroup>
    <div class="rack" aria-hidden="true">
      for bar in Bar.all {
        <i style.background-color={bar.color} style.height="{45 + Int(bar) * 37 % 55}%"></i>
      }
    </div>
  </header>
}
