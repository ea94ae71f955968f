// The cards of the bars.
import ./bars { Bar }
import ./browsing
import ./behavior_facets { BehaviorFacets }
import ./facets { Candidate }
import ./hunt { PlaceReminder }
import ./tags { Tags }
import ./opened
import ./piece
import ./pin_buttons { PinButtons }
import ./swatch { Swatch, SwatchKey }

pub view Catalog() {
  <header class="toolbar">
    <h2 aria-live="polite">
      if browsing.is_narrowed {
        "{browsing.shown.size} of {Bar.all.size} bars"
      } else {
        "All {Bar.all.size} bars"
      }
    </h2>
    if browsing.is_narrowed {
      <button class="link" on.click={browsing.show_all()}>"Show all"</button>
    }
    <input
      type="search"
      aria-label="Find a bar by name"
      placeholder="Find by name"
      value={browsing.search}
      on.input={browsing.search_for(value)}
    />
  </header>
  <div class="hunt-controls"><PlaceReminder/><BehaviorFacets/></div>
  if browsing.shown.is_empty() {
    <p class="no-bars">"No bar on the shelf is all of that. Untick a box, or show them all."</p>
  }
  <ul class="cards">
    for candidate in browsing.shown { <Card candidate={candidate}/> }
  </ul>
  <SwatchKey/>
  <p class="small-print">"The bars and the studio’s test history are invented."</p>
}

view Card(candidate: Candidate) {
  bar = candidate.bar

  <li class="bar-card" class.is-pinned={piece.layers.has(bar)}>
    <span class="typed stock">{bar.stock_number()}</span>
    <Swatch bar={bar}/>
    <h3>
      <button class="opener" aria-label="Open {bar.title}" on.click={opened.open(bar)}>
        {bar.title}
      </button>
    </h3>
    <p class="traits">
      "{bar.opacity.label} · {bar.stiffness.label}"
      if bar.reheating != :steady { " · {bar.reheating.label}" }
    </p>
    if piece.layers.has(bar) { <p class="typed in-wall">"In the wall"</p> }
    <Tags candidate={candidate}/>
    // A pin may send the place back to the outside. The key then gives the card new buttons, so
    // that the second half of a double click doesn't pin there too. The tabindex keeps the focus on
    // the card.
    <div class="pins" tabindex="-1">
      <PinButtons key={piece.gap.is_outside()} candidate={candidate} surface={:card}/>
    </div>
  </li>
}
