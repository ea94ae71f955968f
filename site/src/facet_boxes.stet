// The boxes that she ticks to narrow the catalog.
import ./bars { Hue, Opacity, Reheating, Stiffness }
import ./browsing
import ./facets { Facet }

pub view TraitFacets() {
  <div class="trait-facets">
    <Question title="Hue">
      for hue in Hue.all {
        <FacetBox facet={:hue(hue)} name={hue.label}>
          <i class="dot" style.background-color={hue.color}></i>
          {hue.label}
        </FacetBox>
      }
    </Question>
    <Question title="Opacity">
      for it in Opacity.all {
        <FacetBox facet={:opacity(it)} name={it.label}>{it.label}</FacetBox>
      }
    </Question>
    <Question title="Stiffness when hot">
      for it in Stiffness.all {
        <FacetBox facet={:stiffness(it)} name={it.label}>{it.label}</FacetBox>
      }
    </Question>
    <Question title="On reheating">
      for it in Reheating.all {
        <FacetBox facet={:reheating(it)} name={it.label}>{it.label}</FacetBox>
      }
    </Question>
  </div>
}

view Question(title: Str, children: view()) {
  <fieldset>
    <legend class="typed">{title}</legend>
    children()
  </fieldset>
}

pub view FacetBox(facet: Facet, name: Str, children: view()) {
  live count = browsing.count_for(facet)

  <label class="facet" class.is-zero={@count == 0}>
    <input
      type="checkbox"
      class="tick-box"
      aria-label={name}
      aria-describedby="count-{name}"
      checked={browsing.is_ticked(facet)}
      on.change={browsing.tick(facet, checked)}
    />
    <span class="wording">children()</span>
    <span class="count" id="count-{name}">"{@count}"</span>
  </label>
}
