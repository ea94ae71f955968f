// The list of the wall's layers, where she opens, moves and removes them.
import icons { Icon }
import extra/sortable { Sortable }
import ./layer_rows { LayerRow, rows_for }
import ./marks { Dot }
import ./opened
import ./piece

pub view LayerList() {
  var earlier: List<LayerRow> = []
  live rows = rows_for(piece.layers, @earlier)

  task remember_rows {
    restart on piece.layers

    @earlier = @rows
  }

  // The wall alone doesn't show which layer of a bar has moved.
  fn drop(move: sortable.Move<Int>) {
    move.apply(edit @earlier, row => row.id)
    piece.move_layer(move.from.index, move.to.index)
  }

  <Sortable
    class="layers"
    items={@rows}
    id={it => it.id}
    name={it => it.bar.title}
    label="Layers, from the inside out"
    on.move={drop(value)}
  >
    view row(layer) {
      position = @rows.find(layer) else return

      <span class="layer">
        <span class="typed">"{position + 1}"</span>
        <Dot bar={layer.bar}/>
        <button
          class="plain layer-name"
          aria-label="Open layer {position + 1}, {layer.bar.title}"
          on.click={opened.open(layer.bar)}
        >
          {layer.bar.title}
        </button>
        // A neighbor of the same bar may take over this row. The key gives it a new button, which
        // ignores the second half of a double click.
        <button
          key={piece.layers.size}
          class="ghost icon small"
          aria-label="Remove layer {position + 1}, {layer.bar.title}"
          on.click={piece.unpin(position)}
        >
          <Icon name={icons.x}/>
        </button>
      </span>
    }
  </Sortable>
}
