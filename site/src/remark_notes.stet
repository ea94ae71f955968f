// What's worth knowing about the wall, and falls short of a warning.
import ./piece
import ./wall { Remark }

pub view RemarkNotes() {
  for remark in piece.remarks key remark { <p class="handwriting remark">{wording(remark)}</p> }
}

fn wording(remark: Remark) -> Text {
  match remark {
    :kept_apart(one, other) => "The glass between {one.title} and {other.title} keeps them clean."
    :moved_differently(one, other) => "{one.title} and {other.title} moved differently when hot."
  }
}
