// With three bars, most walls repeat one.
fn wall_of(numbers: [u8]) -> List<Bar> { numbers.map(number => Bar.all[number % 3]) }

test "however the wall changes, each layer has a row of its own" (walls: List<List<u8>>) {
  var rows = List<LayerRow>()
  for numbers in walls {
    layers = wall_of(numbers)
    rows = rows_for(layers, rows)
    expect rows.map(row => row.bar) == layers
    expect Set.of(rows.map(row => row.id)).size == rows.size
    expect rows_for(layers, rows) == rows
  }
}

test "adding or removing a layer leaves the others their rows" (
  numbers: List<u8>,
  at: u8,
  added: u8,
) {
  layers = wall_of(numbers)
  position = at % (layers.size + 1)
  bar = wall_of([added])[0]
  longer = layers[..position] + [bar] + layers[position..]

  // Neighbors of one bar can't be told apart, and the outermost is taken for the one that changed.
  var changed = position
  while longer.get(changed + 1) == bar { changed += 1 }

  before = rows_for(layers, [])
  after = rows_for(longer, before)
  expect after[..changed] + after[changed + 1..] == before
  expect rows_for(layers, after) == before
}
