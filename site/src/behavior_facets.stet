// The facets that appear once something is pinned: a line of boxes for the whole wall, and one for
// each color that would stay in it.
import icons { Icon }
import ./behavior_words { label_for }
import ./browsing
import ./facet_boxes { FacetBox }
import ./facets { Behavior, Facet, Subject, subjects }
import ./marks { BehaviorIcon, Dot, NeedsClearIcon }
import ./piece

// The columns, from left to right. Each has a behavior, but for "Only needs clear".
table Column  | behavior: Behavior? {
  quiet       | :quiet
  moves_alike | :moves_alike
  darkens     | :darkens
  needs_clear | none
  cracked     | :cracked
  untried     | :untried
}

fn Column.label(self) -> Text {
  if @behavior is some(behavior) { label_for(behavior) } else { behavior_words.needs_clear_label }
}

// Its box on a line, if that line has one.
fn Column.facet_on(self, subject: Subject) -> Facet? {
  if @behavior is some(behavior) { return Facet.against(subject, behavior) }
  if subject == :whole_wall { Facet.needs_clear } else { none }
}

var is_folded = false

// Folding leaves a line that has a tick, so that nothing filters out of sight.
fn is_showing(subject: Subject) -> Bool {
  not @is_folded
    or subject == :whole_wall
    or Behavior.all.any(behavior => browsing.is_ticked(:against(subject, behavior)))
}

pub view BehaviorFacets() {
  live offered = subjects(piece.staying)

  if piece.layers.is_empty() {
    <p class="hint">"Pin a color, and boxes appear here for how the others behave against it."</p>
  } else if @offered.is_empty() {
    <p class="hint">"No other layer would stay, so there’s nothing to fight with."</p>
  } else {
    <div
      class="behaviors"
      tabindex="-1"
      role="group"
      aria-label="Behavior as layer {piece.gap.layer_number()}"
    >
      <div class="line headings">
        <div class="subject">
          <span class="typed" aria-hidden="true">
            "As layer {piece.gap.layer_number()}, against…"
          </span>
          if @offered.size > 1 { <FoldButton/> }
        </div>
        for column in Column.all { <Heading column={column}/> }
      </div>
      for subject in @offered if is_showing(subject) key subject {
        <Line subject={subject} is_alone={@offered.size == 1}/>
      }
    </div>
  }
}

view Heading(column: Column) {
  <span class="heading tone-{column.name}" aria-hidden="true">
    if column.behavior is some(behavior) {
      <BehaviorIcon behavior={behavior}/>
    } else {
      <NeedsClearIcon/>
    }
    {column.label()}
  </span>
}

view Line(subject: Subject, is_alone: Bool) {
  // A wall of one color goes by that color's name.
  live bar = match subject {
    :layer(pinned) => some(pinned)
    :whole_wall => if is_alone { piece.staying.first() } else { none }
  }

  live name: Text = @bar?.title else "The whole wall"

  <div class="line" role="group" aria-label="Against {@name}">
    <span class="subject name">
      if @bar is some(pinned) { <Dot bar={pinned}/> }
      {@name}
      if not is_alone and @bar is some(pinned) and piece.gap.touches(pinned) {
        <small>"touches"</small>
      }
    </span>
    for column in Column.all {
      <div class="cell tone-{column.name}">
        if column.facet_on(subject) is some(facet) {
          <FacetBox facet={facet} name="{@name}: {column.label()}"/>
        }
      </div>
    }
  </div>
}

view FoldButton() {
  <button class="link fold" on.click={@is_folded = not @is_folded}>
    if @is_folded {
      "Show single colors" <Icon name={icons.chevron_down}/>
    } else {
      "Fold single colors" <Icon name={icons.chevron_up}/>
    }
  </button>
}
