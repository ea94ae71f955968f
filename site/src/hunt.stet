// The place where she's hunting: what it's called, and how she chooses it.
import icons { Icon }
import widgets/menus
import ./bars { Bar }
import ./piece
import ./places { Place }

pub fn name_of(place: Place, layers: [Bar]) -> Text {
  match place {
    :outside => "at the outside"
    :under(0) => "under layer 1"
    :under(position) => "between layers {position} and {position + 1}"
    :instead_of(position) => "instead of layer {position + 1}, {layers[position].title}"
  }
}

// The arrow keys in a plain select would choose each place on the way.
pub view PlacePicker() {
  live chosen = "Hunting {name_of(piece.place, piece.layers)}"

  <menus.Select class="place-picker" aria-label={@chosen} popup_label="Where to hunt">
    view label() { <Icon name={icons.crosshair}/><span>{@chosen}</span> }
    for position, _ in piece.layers key position {
      <Choice place={:under(position)}/>
      <Choice place={:instead_of(position)}/>
    }
    <Choice place={:outside}/>
  </menus.Select>
}

// This stays over the cards while she's hunting anywhere but the outside.
pub view PlaceReminder() {
  <div class="place-reminder" role="status">
    if piece.place != :outside {
      <p>
        <Icon name={icons.crosshair}/>
        <span>"Hunting {name_of(piece.place, piece.layers)}"</span>
        <button class="small" on.click={piece.hunt_at(:outside)}>"Back to the outside"</button>
      </p>
    }
  </div>
}

// This only chooses the place. A card's button makes the replacement.
pub view ReplaceButton(position: Size, bar: Bar, on.choose) {
  <button
    class="link replace"
    aria-label="Replace {bar.title} in layer {position + 1}"
    aria-current={piece.place == :instead_of(position)}
    on.click={
      piece.hunt_at(:instead_of(position))
      on.choose()
    }
  >
    "Replace {bar.title}…"
  </button>
}

view Choice(place: Place) {
  <menus.Option
    class.is-layer={place is :instead_of(_)}
    selected={piece.place == place}
    on.click={piece.hunt_at(place)}
  >
    {name_of(place, piece.layers)}
  </menus.Option>
}
