import ./helpers { damaged_at }

test "damage to a wall is reported, and costs only what it touches" (layers: List<Bar>, at: u16) {
  text = json.encode(SavedWall { layers })
  for damaged in damaged_at(text, at % text.size) {
    saved = SavedWall.from_text(damaged)
    expect saved.layers == layers or json.encode(saved).contains(json.quote(damaged))
    if text.starts_with(damaged) {
      expect saved.layers == layers[..saved.layers.size]
      expect saved.layers.size >= damaged.bytes.count(byte => byte == ',')
    } else {
      less_one = List.filled_by(layers.size, lost => layers[..lost] + layers[lost + 1..])
      expect saved.layers == layers or less_one.has(saved.layers)
    }
  }
}
