// The facets that appear once something is pinned: a line of boxes for the whole wall, and one for
// each color that would stay in it.
import ./browsing
import ./facet_boxes { FacetBox }
import ./facets { Behavior, Facet, Subject, subjects }
import ./logbook
import ./marks { BehaviorIcon, Dot }
import ./piece

pub view BehaviorFacets() {
  live offered = subjects(piece.staying)

  if piece.layers.is_empty() {
    <p class="hint">"Pin a color, and boxes appear here for how the others behave against it."</p>
  } else if @offered.is_empty() {
    <p class="hint">"No other layer would stay, so there’s nothing to fight with."</p>
  } else {
    <div class="behaviors" role="group" aria-label="Behavior as layer {piece.gap.layer_number()}">
      <div class="line headings" aria-hidden="true">
        <span class="typed subject">"As layer {piece.gap.layer_number()}, against…"</span>
        for behavior in Behavior.all {
          <span class="heading tone-{behavior.name}">
            <BehaviorIcon behavior={behavior}/>{logbook.label_for(behavior)}
          </span>
        }
      </div>
      for subject in @offered key subject {
        <Line subject={subject} is_alone={@offered.size == 1}/>
      }
    </div>
  }
}

view Line(subject: Subject, is_alone: Bool) {
  // A wall of one color goes by that color's name.
  live bar = match subject {
    :layer(pinned) => some(pinned)
    :whole_wall => if is_alone { piece.staying.first() } else { none }
  }

  live name: Text = @bar?.title else "The whole wall"

  <div class="line" role="group" aria-label="Against {@name}">
    <span class="subject name">
      if @bar is some(pinned) { <Dot bar={pinned}/> }
      {@name}
      if not is_alone and @bar is some(pinned) and piece.gap.touches(pinned) {
        <small>"touches"</small>
      }
    </span>
    for behavior in Behavior.all {
      <Cell subject={subject} name={@name} behavior={behavior}/>
    }
  </div>
}

view Cell(subject: Subject, name: Str, behavior: Behavior) {
  live facet = Facet.against(subject, behavior)

  <div class="cell tone-{behavior.name}">
    if subject.offers(behavior) {
      <FacetBox facet={@facet} name="{name}: {logbook.label_for(behavior)}"/>
    }
  </div>
}
