// The wall, as the browser keeps it. What's saved may have been damaged, or written by another
// version of the page.
import json { Json }
import ./bars { Bar }

pub data SavedWall { layers: List<Bar> = [] }
pub SavedWall is Json { is_saved = true }

pub fn SavedWall.from_text(text: Str) -> SavedWall {
  json.try_decode<SavedWall>(text) else SavedWall {}
}
