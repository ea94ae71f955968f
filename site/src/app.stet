import widgets/toasts
import ./bar_form { BarForm }
import ./opened
import ./bars { Bar }
import ./catalog { Catalog }
import ./facet_boxes { TraitFacets }
import ./swatch { SwatchGradients }
import ./wall_panel { WallPanel }

view Page() {
  <div class="studio light">
    <SwatchGradients/>
    <Masthead/>
    <main>
      <aside class="rail" aria-label="Traits"><TraitFacets/></aside>
      <section class="shelf" aria-label="Catalog" tabindex="-1"><Catalog/></section>
      <aside class="wall" id="wall" aria-label="The wall" tabindex="-1"><WallPanel/></aside>
    </main>
    if opened.bar is some(bar) { <BarForm key={bar.name} bar={bar}/> }
    <toasts.ToastList/>
  </div>
}

view Masthead() {
  <header class="masthead">
    <hgroup>
      <h1>"Color Bar Test Slips"</h1>
      <p>"Which colors fight, before you’ve gathered the glass."</p>
    </hgroup>
    <div class="rack" aria-hidden="true">
      for bar in Bar.all {
        <i style.background-color={bar.color} style.height="{45 + Int(bar) * 37 % 55}%"></i>
      }
    </div>
  </header>
}
