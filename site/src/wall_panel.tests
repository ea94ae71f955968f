import test_tabs { BrowserTab, css, open_tab, wait }
import ./helpers {
  clean_remarks, file_slip, handle, layers_shown, notices, open_laptop_with_ten_layers, open_with,
  press_keys, slip_text, store_slips, store_wall,
}

with test_tabs

test "clear lifts a darkening, which comes back when the clear is taken out" {
  tab = open_with(["Canary", "Kingfisher"])
  expect notices(tab) == ["Canary and Kingfisher darken where they touch."]
  tab.click("Put clear between layers 1 and 2")
  expect layers_shown(tab) == ["Canary", "Clear", "Kingfisher"]
  expect notices(tab) == ["This wall sits quietly."]
  tab.click("Remove layer 2, Clear")
  expect notices(tab) == ["Canary and Kingfisher darken where they touch."]
}

test "a crack is warned of through clear" {
  tab = open_with(["Canary"])
  expect notices(tab).is_empty()
  tab.click("Add a layer of clear")
  tab.click("Pin Delft")
  expect notices(tab) == ["Canary and Delft cracked in testing."]
  expect tab.texts(css(".notice small")) == ["Layers 1 and 3. Clear between them won’t help."]
}

test "an untested pair isn't called quiet, though each bar is quiet on the clear between them" {
  tab = open_with(["Canary", "Clear", "Moonlight"])
  expect notices(tab) == ["Canary and Moonlight have never been tried together."]
}

test "moving a layer changes what touches" {
  tab = open_with(["Canary", "Kingfisher", "Clear"])
  tab.press_in(handle(3), "space")
  press_keys(tab, ["up", "space"])
  expect layers_shown(tab) == ["Canary", "Clear", "Kingfisher"]
  expect notices(tab) == ["This wall sits quietly."]
}

test "a layer that's moved past two others leaves them in order" {
  tab = open_with(["Canary", "Clear", "Kingfisher"])
  tab.press_in(handle(1), "space")
  press_keys(tab, ["down", "down", "space"])
  expect layers_shown(tab) == ["Clear", "Kingfisher", "Canary"]
  expect notices(tab) == ["Kingfisher and Canary darken where they touch."]
}

test "the keys move the same layer of clear twice" {
  tab = open_with(["Canary", "Clear", "Kingfisher", "Clear"])
  tab.focus(handle(4))
  press_keys(tab, ["space", "up", "up", "up", "space"])
  expect tab.is_focused(handle(1))
  press_keys(tab, ["space", "down", "space"])
  expect layers_shown(tab) == ["Canary", "Clear", "Clear", "Kingfisher"]
  expect notices(tab) == ["This wall sits quietly."] and tab.is_focused(handle(2))
}

// She has lifted the layer at `from`, and its gap is still there.
fn expect_move(tab: BrowserTab, edit layers: List<Bar>, from: Int, to: Int) {
  for _ in 0..(to - from).abs() {
    tab.press(if to < from { "up" } else { "down" })
  }

  tab.press("space")
  layers.insert(to, layers.remove(from))
  expect layers_shown(tab) == layers.map(bar => "{bar.title}")
  expect (from, to, tab.is_focused(handle(to + 1))) == (from, to, true)
}

test "from any position to any other, the keys move the layer that she's on and leave her on it" {
  set_time_limit(120s)
  var layers: List<Bar> = [:clear, :canary, :clear, :clear, :canary]
  tab = open_tab("/")
  store_wall(tab, layers)
  from = each(0..5)
  for to in 0..5 {
    tab.press_in(handle(from + 1), "space")
    expect_move(tab, edit layers, from, to)
  }
}

// Each is a wall that another tab makes of Canary, Clear, Kingfisher, Clear, Lapis and Clear, and
// where that leaves the layer between Kingfisher and Lapis.
const changed_walls: List<(List<Bar>, Int)> = [
  ([:clear, :canary, :clear, :kingfisher, :clear, :lapis, :clear], 4),
  ([:canary, :kingfisher, :clear, :lapis, :clear], 2),
  ([:canary, :clear, :kingfisher, :clear, :lapis], 3),
]

test "she stays on her layer while another tab adds or removes one of the same bar" {
  set_time_limit(120s)
  tab = open_tab("/")
  for (changed, at) in changed_walls {
    store_wall(tab, [:canary, :clear, :kingfisher, :clear, :lapis, :clear])
    tab.focus(handle(4))
    store_wall(tab, changed)
    expect (at, tab.is_focused(handle(at + 1))) == (at, true)
    tab.press("space")
    var layers = copy changed
    expect_move(tab, edit layers, at, at - 1)
  }
}

test "a double click removes one layer, and not the one that takes its place" {
  tab = open_with(["Canary", "Lapis", "Delft"])
  tab.double_click("Remove layer 1, Canary")
  expect layers_shown(tab) == ["Lapis", "Delft"]
}

test "a double click removes one of two neighboring layers of the same bar" {
  tab = open_with(["Canary", "Lapis", "Canary", "Delft"])
  tab.click("Remove layer 2, Lapis")
  tab.double_click("Remove layer 1, Canary")
  expect layers_shown(tab) == ["Canary", "Delft"]
}

test "on any wall, a double click adds or removes just one layer" {
  set_time_limit(120s)
  tab = open_tab("/")

  // Each bit of `pattern` picks one layer's bar.
  for pattern in 0..8 {
    layers = List.filled_by(3, at => [Bar.canary, :kingfisher][(pattern >> at) & 1])
    var presses: List<(Text, Int)> = [("Add a layer of clear", 4)]
    for at, bar in layers {
      presses.push(("Remove layer {at + 1}, {bar.title}", 2))
      if at > 0 and layers[at - 1] != bar {
        presses.push(("Put clear between layers {at} and {at + 1}", 4))
      }
    }

    for (button, size_after) in presses {
      store_wall(tab, layers)
      tab.double_click(button)
      expect layers_shown(tab).size == size_after
    }
  }
}

test "the wall remarks on colors that it keeps apart, unless they touch somewhere else" {
  tab = open_with(["Canary", "Clear", "Kingfisher"])
  expect tab.texts(css(".remark")) == ["The glass between Canary and Kingfisher keeps them clean."]
  tab.click("Pin Canary")
  expect tab.count(css(".remark")) == 0
}

test "glass that stains a color isn't said to keep it clean" {
  tab = open_with(["Canary", "Lagoon", "Kingfisher"])
  expect notices(tab) == ["Canary and Lagoon darken where they touch."]
  expect tab.texts(css(".remark")) == []
}

const kept_clean = "The glass between Canary and Kingfisher keeps them clean."

fn untried(inner: Str, outer: Str) -> Text { "{inner} and {outer} have never been tried together." }

test "glass that was never tried with two colors isn't said to keep them clean" {
  tab = open_with(["Canary", "Primrose", "Kingfisher"])
  expect notices(tab) == [untried("Canary", "Primrose"), untried("Primrose", "Kingfisher")]
  expect clean_remarks(tab) == []
}

test "a color isn't said to be kept clean while it touches an untried bar on its other side" {
  tab = open_with(["Canary", "Clear", "Kingfisher", "Primrose"])
  expect notices(tab) == ["Canary", "Clear", "Kingfisher"].map(inner => untried(inner, "Primrose"))
  expect clean_remarks(tab) == []
}

test "an untried bar that touches neither color leaves them clean" {
  tab = open_with(["Canary", "Clear", "Kingfisher", "Clear", "Primrose"])
  expect notices(tab)
    == ["Canary", "Clear", "Kingfisher", "Clear"].map(inner => untried(inner, "Primrose"))
  expect clean_remarks(tab) == [kept_clean]
}

test "glass is said to keep colors clean once it has been tried with both" {
  tab = open_with(["Canary", "Lapis", "Kingfisher"])
  expect clean_remarks(tab) == []
  tab.click("Record a test of layers 2 and 3")
  file_slip(tab, yes_to: [:moved_alike])
  expect clean_remarks(tab) == [kept_clean] and notices(tab) == ["This wall sits quietly."]
}

test "nothing is said to be kept clean while a slip can't be read, and other remarks stay" {
  tab = open_with(["Canary", "Clear", "Kingfisher", "Clear", "Moonlight"])
  all_made = tab.texts(css(".remark"))
  expect all_made.has(kept_clean) and all_made.size > 1
  tab.store(:unsent, each("slips", "slips.unread"), "7")
  wait(1s)
  expect tab.texts(css(".remark")) == all_made.filter(remark => remark != kept_clean)
}

test "the wall remarks on colors that moved differently, and doesn't guess about untested ones" {
  tab = open_with(["Canary", "Moonlight"])
  expect tab.count(css(".remark")) == 0
  tab.click("Pin Clear")
  expect tab.texts(css(".remark")) == ["Moonlight and Clear moved differently when hot."]
}

test "clear is a glass like any other, and can crack too" {
  expect notices(open_with(["Spruce", "Clear"])) == ["Spruce and Clear cracked in testing."]
}

test "clear that lifts a darkening leaves the wall's other warnings, and can bring its own" {
  tab = open_with(["Delft", "Canary", "Kingfisher", "Spruce"])
  stain = "Canary and Kingfisher darken where they touch."
  before = notices(tab)
  expect before.has(stain) and before.has("Delft and Canary cracked in testing.")
  tab.click("Put clear between layers 2 and 3")
  var expected = before.filter(notice => notice != stain)
  expected.push("Clear and Spruce cracked in testing.")
  expect notices(tab).sorted() == expected.sorted()
}

test "more clear isn't offered for a color that darkens with clear" {
  tab = open_with(["Clear", "Lapis", "Clear"])
  stain = slip_text("lapis", "clear", yes_to: [:darkened])
  store_slips(tab, [stain])
  tab.reload()
  expect notices(tab)
    == ["Clear and Lapis darken where they touch.", "Lapis and Clear darken where they touch."]
  expect tab.texts(css(".notice button"))
    == ["Replace Clear…", "Replace Lapis…", "Replace Lapis…", "Replace Clear…"]
}

test "the top of the panel counts the warnings, though most are out of sight" {
  tab = open_laptop_with_ten_layers()
  count = css(".wall-panel header .alarm")
  expect tab.texts(count) == ["{notices(tab).size} warnings"] and tab.bounding_box(count).y < 150.0
  tab.click("Start over")
  expect tab.count(count) == 0
}
