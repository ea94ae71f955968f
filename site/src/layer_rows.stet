// The rows in the list of layers. The focus and a lifted row go by a row's id, so a layer has to
// keep its id as the wall changes, though its bar may be there more than once.
import ./bars { Bar }

pub data LayerRow { id: Int, bar: Bar }

// A row for each layer, which is one of the `earlier` wall's if that had the layer too.
pub fn rows_for(layers: [Bar], earlier: [LayerRow]) -> List<LayerRow> {
  unchanged = unchanged_at_outside(layers, earlier.map(row => row.bar))
  var spare: List<LayerRow> = earlier[..earlier.size - unchanged]
  var rows = List<LayerRow>()
  first_new_id = earlier.map(row => row.id + 1).max() else 0
  for position, bar in layers[..layers.size - unchanged] {
    if spare.find_where(row => row.bar == bar) is some(at) {
      rows.push(spare.remove(at))
    } else {
      rows.push(LayerRow { id: first_new_id + position, bar })
    }
  }

  rows + earlier[earlier.size - unchanged..]
}

// How many layers lie outside the part where two walls differ.
fn unchanged_at_outside(one: [Bar], other: [Bar]) -> Int {
  shorter = min(one.size, other.size)
  var inner = 0, outer = 0
  while inner < shorter and one[inner] == other[inner] { inner += 1 }
  while inner + outer < shorter and one[one.size - 1 - outer] == other[other.size - 1 - outer] {
    outer += 1
  }

  outer
}
