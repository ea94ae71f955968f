// The wall, as the browser keeps it. What's saved may have been damaged, or written by another
// version of the page.
import json { Json }
import ./bars { Bar }

// `unreadable` is saved text that may have held more layers. It stays until she throws it away.
pub data SavedWall { layers: List<Bar> = [], unreadable: Text? = none }
pub SavedWall is Json { is_saved = true }

// Text that isn't a wall gives the bars that it names, in order.
pub fn SavedWall.from_text(text: Str) -> SavedWall {
  claim every saved: SavedWall {
    if json.spells(text, saved) { result == saved }
  }

  json.decode_strict<SavedWall>(text) catch _ {
    SavedWall { layers: text.split('"').list().filter_map(Bar.from_name), unreadable: text }
  }
}
