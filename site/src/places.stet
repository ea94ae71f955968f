// The places in a wall where a bar can go.
import ./bars { Bar }

// Each number is a layer's position. Under any layer but the first is between two neighbors.
pub type Place = outside | under(Size) | instead_of(Size)

pub fn Place.is_in(self, layers: [Bar]) -> Bool {
  match self {
    :outside => true
    :under(position) | :instead_of(position) => position < layers.size
  }
}

// A wall that's been opened at a place. `inner` and `outer` are the layers that stay on each side.
pub data Gap { inner: List<Bar>, replaced: Bar? = none, outer: List<Bar> = [] }

pub fn Gap.new(layers: [Bar], place: Place) -> Gap {
  require place.is_in(layers)

  match place {
    :outside => Gap { inner: layers }
    :under(position) => Gap { inner: layers[..position], outer: layers[position..] }
    :instead_of(position) => Gap {
      inner: layers[..position],
      replaced: layers[position],
      outer: layers[position + 1..],
    }
  }
}

pub fn Gap.staying(self) -> List<Bar> { @inner + @outer }

pub fn Gap.is_outside(self) -> Bool { @replaced is none and @outer.is_empty() }

// The number that a layer in the gap would have. She counts from 1.
pub fn Gap.layer_number(self) -> Int { @inner.size + 1 }

pub fn Gap.touches(self, color: Bar) -> Bool { @inner.last() == color or @outer.first() == color }

// A bar beside itself would be the same layer, only thicker, and one in its own place no change.
pub fn Gap.admits(self, bar: Bar) -> Bool { not @touches(bar) and @replaced != bar }

// The wall with `bar` in the gap.
pub fn Gap.filled_with(self, bar: Bar) -> List<Bar> { @inner + [bar] + @outer }
