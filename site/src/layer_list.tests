import test_tabs { BrowserTab, open_tab }
import ./bars { Bar }
import ./helpers { handle, layers_shown, notices, open_with, press_keys, store_wall }

with test_tabs

test "moving a layer changes what touches" {
  tab = open_with(["Canary", "Kingfisher", "Clear"])
  tab.press_in(handle(3), "space")
  press_keys(tab, ["up", "space"])
  expect layers_shown(tab) == ["Canary", "Clear", "Kingfisher"]
  expect notices(tab) == ["This wall sits quietly."]
}

test "a layer that's moved past two others leaves them in order" {
  tab = open_with(["Canary", "Clear", "Kingfisher"])
  tab.press_in(handle(1), "space")
  press_keys(tab, ["down", "down", "space"])
  expect layers_shown(tab) == ["Clear", "Kingfisher", "Canary"]
  expect notices(tab) == ["Kingfisher and Canary darken where they touch."]
}

test "the keys move the same layer of clear twice" {
  tab = open_with(["Canary", "Clear", "Kingfisher", "Clear"])
  tab.focus(handle(4))
  press_keys(tab, ["space", "up", "up", "up", "space"])
  expect tab.is_focused(handle(1))
  press_keys(tab, ["space", "down", "space"])
  expect layers_shown(tab) == ["Canary", "Clear", "Clear", "Kingfisher"]
  expect notices(tab) == ["This wall sits quietly."] and tab.is_focused(handle(2))
}

// She has lifted the layer at `from`, and its gap is still there.
fn expect_move(tab: BrowserTab, edit layers: List<Bar>, from: Int, to: Int) {
  for _ in 0..(to - from).abs() {
    tab.press(if to < from { "up" } else { "down" })
  }

  tab.press("space")
  layers.insert(to, layers.remove(from))
  expect layers_shown(tab) == layers.map(bar => "{bar.title}")
  expect (from, to, tab.is_focused(handle(to + 1))) == (from, to, true)
}

test "from any position to any other, the keys move the layer that she's on and leave her on it" {
  set_time_limit(120s)
  var layers: List<Bar> = [:clear, :canary, :clear, :clear, :canary]
  tab = open_tab("/")
  store_wall(tab, layers)
  from = each(0..5)
  for to in 0..5 {
    tab.press_in(handle(from + 1), "space")
    expect_move(tab, edit layers, from, to)
  }
}

// Each is a wall that another tab makes of Canary, Clear, Kingfisher, Clear, Lapis and Clear, and
// where that leaves the layer between Kingfisher and Lapis.
const changed_walls: List<(List<Bar>, Int)> = [
  ([:clear, :canary, :clear, :kingfisher, :clear, :lapis, :clear], 4),
  ([:canary, :kingfisher, :clear, :lapis, :clear], 2),
  ([:canary, :clear, :kingfisher, :clear, :lapis], 3),
]

test "she stays on her layer while another tab adds or removes one of the same bar" {
  set_time_limit(120s)
  tab = open_tab("/")
  for (changed, at) in changed_walls {
    store_wall(tab, [:canary, :clear, :kingfisher, :clear, :lapis, :clear])
    tab.focus(handle(4))
    store_wall(tab, changed)
    expect (at, tab.is_focused(handle(at + 1))) == (at, true)
    tab.press("space")
    var layers = copy changed
    expect_move(tab, edit layers, at, at - 1)
  }
}

test "a double click removes one layer, and not the one that takes its place" {
  tab = open_with(["Canary", "Lapis", "Delft"])
  tab.double_click("Remove layer 1, Canary")
  expect layers_shown(tab) == ["Lapis", "Delft"]
}

test "a double click removes one of two neighboring layers of the same bar" {
  tab = open_with(["Canary", "Lapis", "Canary", "Delft"])
  tab.click("Remove layer 2, Lapis")
  tab.double_click("Remove layer 1, Canary")
  expect layers_shown(tab) == ["Canary", "Delft"]
}

test "on any wall, a double click adds or removes just one layer" {
  set_time_limit(120s)
  tab = open_tab("/")

  // Each bit of `pattern` picks one layer's bar.
  for pattern in 0..8 {
    layers = List.filled_by(3, at => [Bar.canary, :kingfisher][(pattern >> at) & 1])
    var presses: List<(Text, Int)> = [("Add a layer of clear", 4)]
    for at, bar in layers {
      presses.push(("Remove layer {at + 1}, {bar.title}", 2))
      if at > 0 and layers[at - 1] != bar {
        presses.push(("Put clear between layers {at} and {at + 1}", 4))
      }
    }

    for (button, size_after) in presses {
      store_wall(tab, layers)
      tab.double_click(button)
      expect layers_shown(tab).size == size_after
    }
  }
}
