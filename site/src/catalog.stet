// The cards of the bars.
import ./bars { Bar }
import ./swatch { Swatch }

pub view Catalog() {
  <ul class="cards">
    for bar in Bar.all { <Card bar={bar}/> }
  </ul>
}

view Card(bar: Bar) {
  <li class="bar-card">
    <span class="typed stock">{bar.stock_number()}</span>
    <Swatch bar={bar}/>
    <h3>{bar.title}</h3>
    <p class="traits">
      "{bar.opacity.label} · {bar.stiffness.label}"
      if bar.reheating != :steady { " · {bar.reheating.label}" }
    </p>
  </li>
}
