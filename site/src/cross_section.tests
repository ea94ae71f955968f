import test_tabs { BrowserTab, css }
import ./helpers { hunt, open_with }

with test_tabs

fn path_of(tab: BrowserTab, selector: Str) -> Text { tab.attribute(css(selector), "d") else "" }

// With up to three layers, the bands' edges are at 152, 194, 236 and 278.
test "the wall grows outward by a band for each layer" {
  tab = open_with([])
  expect tab.count(css(".band")) == 0
  tab.click("Pin Canary")
  tab.click("Pin Lapis")
  expect path_of(tab, `.band [fill="#f8d313"]`) == "M152 44 Q180 120 152 196 H194 Q222 120 194 44 Z"
  expect path_of(tab, `.band [fill="#2340b0"]`) == "M194 44 Q222 120 194 196 H236 Q264 120 236 44 Z"
  expect tab.count(css(".stain, .crack, .doubt")) == 0
}

test "a stain lies on the seam that darkens, until clear goes there" {
  tab = open_with(["Clear", "Canary", "Kingfisher"])
  expect path_of(tab, ".stain") == "M236 44 Q264 120 236 196"
  tab.click("Put clear between layers 2 and 3")
  expect tab.count(css(".stain")) == 0 and tab.count(css(".band")) == 4
}

test "a crack runs from the first layer to the third, through the clear" {
  crack = path_of(open_with(["Canary", "Clear", "Delft"]), ".crack")
  expect crack.starts_with("M172.3 120 ") and crack.ends_with(" L285.7 122.3")
}

test "a question mark joins the middles of two layers that were never tried" {
  tab = open_with(["Canary", "Clear", "Moonlight"])
  expect path_of(tab, ".doubt path") == "M173 44 Q215 0 257 44"
}

test "a wall of any thickness stays inside the picture" {
  layer_count = each(0..80)
  expect Layout(layer_count).x(F64(layer_count + 1), 0.5) <= 340.0
}

test "in the vase, the first layer reaches furthest in" {
  tab = open_with(["Canary", "Lapis"])
  expect tab.attribute(css(`.cross-section [stroke="#f8d313"]`), "stroke-width") == "16"
  expect tab.attribute(css(`.cross-section [stroke="#2340b0"]`), "stroke-width") == "8"
}

test "the place is marked round its band, or along its seam" {
  tab = open_with(["Canary", "Lapis"])
  for (place, outline, tip) in [
    ("under layer 1", "M152 44 Q180 120 152 196", "M152 "),
    ("between layers 1 and 2", "M194 44 Q222 120 194 196", "M194 "),
    ("instead of layer 2, Lapis", "M194 44 Q222 120 194 196 H236 Q264 120 236 44 Z", "M215 "),
    ("at the outside", "M236 44 Q264 120 236 196 H278 Q306 120 278 44 Z", "M257 "),
  ] {
    hunt(tab, place)
    expect path_of(tab, ".next") == outline and path_of(tab, ".pointer").starts_with(tip)
  }
}
