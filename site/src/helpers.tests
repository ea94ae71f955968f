import json
import test_tabs { BrowserTab, css, open_tab, role, wait }
import ./bars { Bar }

pub fn bars_shown(tab: BrowserTab) -> List<Text> { tab.texts(css(".bar-card h3")) }

pub fn count_beside(tab: BrowserTab, facet: Str) -> Int {
  counts = tab.texts(css("[aria-label=\"{facet}\"] ~ .count"))
  counts[0].to_int() else panic("a count is a number")
}

pub fn traits_ticked(tab: BrowserTab) -> List<Text> {
  tab.texts(css(".trait-facets :checked ~ .wording"))
}

pub fn open_with(layers: [Str]) -> BrowserTab {
  tab = open_tab("/")
  for title in layers { tab.click("Pin {title}") }
  tab
}

pub fn open_laptop_with_ten_layers() -> BrowserTab {
  tab = open_tab("/")
  tab.resize(1366, 768)
  store_wall(tab, [
    :canary, :delft, :clear, :kingfisher, :saffron, :lapis, :spruce, :ember, :jade, :ivory,
  ])
  tab
}

pub fn layers_shown(tab: BrowserTab) -> List<Text> { tab.texts(css(".layer-name")) }

pub fn notices(tab: BrowserTab) -> List<Text> { tab.texts(css(".notice strong")) }

pub fn alerts(tab: BrowserTab) -> List<Text> { tab.texts(css("[role=alert] strong")) }

pub fn clean_remarks(tab: BrowserTab) -> List<Text> {
  tab.texts(css(".remark", showing: "keeps them clean"))
}

pub fn on_card(title: Str, selector: Str) -> Text {
  css(".bar-card:has([aria-label=\"Open {title}\"]) {selector}")
}

pub fn wall_count(tab: BrowserTab, behavior: Str) -> Int {
  count_beside(tab, "The whole wall: {behavior}")
}

pub fn pin_card(tab: BrowserTab, title: Str) { tab.click(on_card(title, ".pin")) }

// The name of each line of facets, and "touches" if it says so.
pub fn lines_shown(tab: BrowserTab) -> List<Text> {
  tab.texts(css(".line .name"))
    .map(it => it.replace(" touches", "touches").replace("touches", " touches"))
}

// The bars that ticking one of the whole wall's boxes leaves, which have to be as many as it said.
pub fn bars_under(tab: BrowserTab, behavior: Str) -> List<Text> {
  promised = wall_count(tab, behavior)
  tab.click("The whole wall: {behavior}")
  listed = bars_shown(tab)
  tab.click("The whole wall: {behavior}")
  expect listed.size == promised
  listed
}

pub fn tags_on(tab: BrowserTab, title: Str) -> List<Text> { tab.texts(on_card(title, ".tags li")) }

// The waits keep two clicks in one spot from being taken for a double one.
pub fn click_each(tab: BrowserTab, targets: [Str]) {
  for target in targets {
    wait(1s)
    tab.click(target)
  }
}

pub fn press_keys(tab: BrowserTab, keys: [Str]) {
  for key in keys { tab.press(key) }
}

// The grip that moves a layer. She counts layers from 1.
pub fn handle(layer: Int) -> Text { css(".layers li:nth-child({layer}) button:not(.layer *)") }

pub fn hunt(tab: BrowserTab, place: Str) {
  click_each(tab, [css(".place-picker")])
  tab.click(role(:option, place))
  wait(1s)
}

pub fn place_shown(tab: BrowserTab) -> Text {
  tab.texts(css(".place-picker"))[0].strip_prefix("Hunting ") else panic("it names the place")
}

// The warnings that are written just above a button for clear.
pub fn forewarnings(tab: BrowserTab, button: Str) -> List<Text> {
  id = tab.attribute(button, "aria-describedby") else return []
  tab.texts(css("#{id}:has(+ button) li"))
}

pub table SlipQuestion | wording: Str {
  moved_alike          | "Did they move alike?"
  darkened             | "Did they darken where they touched?"
  cracked              | "Did it crack?"
}

// Answers every question on the open slip, with no unless it's in `yes_to`.
pub fn answer_slip(tab: BrowserTab, yes_to: [SlipQuestion] = []) {
  for question in SlipQuestion.all {
    tab.click("{question.wording} {if yes_to.has(question) { "Yes" } else { "No" }}")
  }
}

pub fn file_slip(tab: BrowserTab, yes_to: [SlipQuestion] = []) {
  answer_slip(tab, yes_to)
  tab.click("File the slip")
}

// A slip as it might be saved, with no note. Each answer is no unless it's in `yes_to`.
pub fn slip_text(
  first: Str,
  second: Str,
  yes_to: [SlipQuestion] = [],
  day: Str = "2026-06-05",
) -> Text {
  answers = SlipQuestion.all.map(question => "\"{question.name}\":{yes_to.has(question)}")
  "\{\"first\":\"{first}\",\"second\":\"{second}\",\"day\":\"{day}\",{answers.join(",")}}"
}

pub fn slips_text(entries: [Text]) -> Text { "\{\"slips\":[{entries.join(",")}]}" }

pub fn wall_text(layers: [Bar]) -> Text { "\{\"layers\":{json.encode(layers)}}" }

// Saves these in place of her slips, as another tab would.
pub fn store_slips(tab: BrowserTab, entries: [Text]) {
  tab.store(:unsent, "slips", slips_text(entries))
  wait(1s)
}

// Saves a wall as another tab would. A tab that's frozen doesn't hear of it.
pub fn store_wall(tab: BrowserTab, layers: [Bar], is_heard: Bool = true) {
  tab.store(:unsent, "wall", wall_text(layers), is_heard: is_heard)
  wait(1s)
}

// Every way to lose the byte at `at`: by a cut, a gap, or another in its place.
pub fn damaged_at(text: Str, at: Int) -> List<Text> {
  (before, after) = (text.bytes[..at], text.bytes[at + 1..])
  marks = ["", "x", " ", ",", `"`, `\`, `{`, `}`, "]"]
  [before.utf8_lossy()] + marks.map(mark => concat([before, mark, after]).utf8_lossy())
}
