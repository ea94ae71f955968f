// Where things go in the magnified cross-section. The layers are upright bands that bow outward,
// with the inside of the vessel on the left. A band's position may be a fraction, so 1.5 is the
// middle of the second band.

pub const left = 152.0
pub const top = 44.0
pub const bottom = 196.0
const room = 168.0
const widest_band = 42.0
const bow = 14.0

pub type Layout { band_width: F64 }

// Bands keep their width until they run out of room. One more is left for the next layer's outline.
pub fn Layout.new(layer_count: Size) -> Layout {
  Layout { band_width: min(widest_band, room / F64(layer_count + 1)) }
}

// `depth` runs from 0 at the top of the bands to 1 at the bottom.
pub fn Layout.x(self, position: F64, depth: F64 = 0.0) -> F64 {
  (left + position * @band_width + 4.0 * bow * depth * (1.0 - depth)).round_to(1)
}

fn Layout.point(self, position: F64, depth: F64) -> Text {
  "{@x(position, depth)} {(top + (bottom - top) * depth).round_to(1)}"
}

fn Layout.control_point(self, position: F64) -> Text {
  "{@x(position) + 2.0 * bow} {(top + bottom) / 2.0}"
}

// The inner edge of a layer.
pub fn Layout.seam(self, layer: Int) -> Text {
  edge = F64(layer)
  "M{@point(edge, 0.0)} Q{@control_point(edge)} {@point(edge, 1.0)}"
}

// The outline of the layers from `inner` to `outer`.
pub fn Layout.bands(self, inner: Int, outer: Int) -> Text {
  edge = F64(outer + 1)
  "{@seam(inner)} H{@x(edge)} Q{@control_point(edge)} {@point(edge, 0.0)} Z"
}

const jags = [0.0, -0.03, 0.025, -0.012, 0.045, -0.035, 0.01, -0.02, 0.015]

// A jagged line from well inside one layer to well inside another.
pub fn Layout.crack(self, inner: Int, outer: Int, depth: F64) -> Text {
  (from, to) = (F64(inner) + 0.15, F64(outer) + 0.85)
  step = (to - from) / F64(jags.size - 1)
  "M" + List.filled_by(jags.size, at => @point(from + step * F64(at), depth + jags[at])).join(" L")
}

pub data Arch { path: Text, peak_x: F64, peak_y: F64 }

// An arch over the wall that joins two layers. A longer one is higher, so that they nest.
pub fn Layout.arch(self, inner: Int, outer: Int) -> Arch {
  (from, to) = (@x(F64(inner) + 0.5), @x(F64(outer) + 0.5))
  rise = (8.0 + (to - from) / 6.0).round_to(1)
  middle = (from + to) / 2.0
  Arch {
    path: "M{from} {top} Q{middle} {top - 2.0 * rise} {to} {top}",
    peak_x: middle,
    peak_y: top - rise,
  }
}
