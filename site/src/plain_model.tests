// The proofs stop at the rules. This checks that the page hands them the right wall, place, slips,
// ticks and search and shows their answers, against a plain model that shares only the stock and
// the shoebox.
import json
import random { Rng }
import test_tabs { BrowserTab, css, wait }
import time
import ./bars { Bar, Hue, Opacity, Reheating, Stiffness }
import ./helpers {
  bars_shown, clean_remarks, forewarnings, hunt, layers_shown, notices, on_card, open_with,
  place_shown, store_slips, traits_ticked,
}
import ./shoebox { studio_slips }
import ./slips { Slip }

with test_tabs

// With few colors, the steps often meet the same pair. These meet in every way there is.
table Color  | bar: Bar {
  canary     | :canary
  kingfisher | :kingfisher
  delft      | :delft
  moonlight  | :moonlight
  clear      | :clear
}

type Column = quiet | moves_alike | darkens | needs_clear | cracked | untried

// The boxes under each trait, and a bar's answers in the same order.
const trait_boxes: List<List<Str>> = [
  Hue.all.map(it => it.label),
  Opacity.all.map(it => it.label),
  Stiffness.all.map(it => it.label),
  Reheating.all.map(it => it.label),
]

fn answers_of(bar: Bar) -> List<Text> {
  [bar.hue.label, bar.opacity.label, bar.stiffness.label, bar.reheating.label]
}

data Firing { one: Color, other: Color, moved_alike: Bool, darkened: Bool, cracked: Bool }
  where one != other

// A number picks one of the layers, places, stains or lines that the page has then.
type Step =
  | pin(Color)
  | pin_with_clear(u8)
  | hunt(u8)
  | remove(u8)
  | put_clear(u8)
  | undo
  | tick(u8, Column)
  | toggle_trait(Text)
  | toggle_search
  | file_in_another_tab(Firing)

// `against` is none for the whole wall.
data Tick { against: Bar?, column: Column }

// A new layer would be at `place`, and `replaces` says whether the one that's there now would go.
// `ticks` are showing, and `ticks_had` were when she last ticked one or the wall last changed.
data Model {
  layers: List<Bar> = [],
  place: Int = 0,
  replaces: Bool = false,
  earlier: List<List<Bar>> = [],
  own: List<Slip> = [],
  ticks: List<Tick> = [],
  ticks_had: List<Tick> = [],
  traits: List<Text> = [],
  search: Text = "",
}

fn Model.change_wall(edit self, take layers: List<Bar>) {
  @earlier.push(replace(edit @layers, layers))
  @go_outside()
}

fn Model.go_outside(edit self) {
  @place = @layers.size
  @replaces = false
}

fn Model.place_name(self) -> Text {
  if @replaces {
    return "instead of layer {@place + 1}, {@layers[@place].title}"
  }

  if @place == @layers.size { return "at the outside" }
  if @place == 0 { "under layer 1" } else { "between layers {@place} and {@place + 1}" }
}

fn Model.wall_with(self, added: [Bar]) -> List<Bar> {
  @layers[..@place] + added + @layers[@place + if @replaces { 1 } else { 0 }..]
}

fn Model.staying(self) -> List<Bar> { @wall_with([]) }

fn Model.is_neighbor(self, bar: Bar) -> Bool {
  @staying().get(@place - 1) == bar or @staying().get(@place) == bar
}

fn Model.can_pin(self, bar: Bar) -> Bool { not @is_neighbor(bar) and @wall_with([bar]) != @layers }

fn Model.says(self, column: Column, one: Bar, other: Bar, touch: Bool) -> Bool {
  slips = slips_for(studio_slips, one, other) + slips_for(@own, one, other)
  match column {
    :quiet => not slips.is_empty() and not slips.any(it => it.cracked or (touch and it.darkened))
    :moves_alike => not slips.is_empty() and slips.all(it => it.moved_alike)
    :darkens => touch and slips.any(it => it.darkened)
    :needs_clear => panic("that isn't asked of a pair")
    :cracked => slips.any(it => it.cracked)
    :untried => slips.is_empty()
  }
}

fn slips_for(slips: [Slip], one: Bar, other: Bar) -> List<Slip> {
  slips.filter(it => (it.first, it.second) == (one, other) or (it.first, it.second) == (other, one))
}

fn Model.lines(self) -> List<Bar?> {
  var lines: List<Bar?> = [none]
  for bar in @staying() {
    if not lines.has(bar) { lines.push(bar) }
  }

  // One color has only the whole wall's line, and an empty wall has none.
  if lines.size <= 2 { _ = lines.pop() }
  lines
}

fn Model.box_for(self, tick: Tick) -> Text {
  line = @lines().find(tick.against) else panic("a tick is on a line")
  css(".line:nth-child({line + 2}) .tone-{tick.column.name} input")
}

fn columns_on(line: Bar?) -> List<Column> {
  Column.all.filter(column => line is none or column != :needs_clear)
}

fn Model.ticks_with(self, tick: Tick) -> List<Tick> {
  others = @ticks.filter(
    it => it.against != tick.against or (it.column == :moves_alike) != (tick.column == :moves_alike)
  )
  others + [tick]
}

// A tick shows only while its line does. A lone color has the whole wall's line, so its ticks move
// there.
fn Model.fit_ticks_to_lines(edit self) {
  lines = @lines()
  for tick in copy @ticks {
    if lines.size == 1 and tick.against == @staying()[0] {
      @ticks = @ticks_with(Tick { ..tick, against: none })
    }
  }

  @ticks.retain(it => lines.has(it.against))
}

// The bar, with clear on each side where it darkens.
fn Model.cased(self, bar: Bar) -> List<Bar> {
  var added: List<Bar> = [bar]
  if @staying().get(@place - 1) is some(inner) and @says(:darkens, inner, bar, true) {
    added.insert(0, :clear)
  }

  if @staying().get(@place) is some(outer) and @says(:darkens, outer, bar, true) {
    added.push(:clear)
  }

  added
}

// This builds the wall, and looks for a warning about any of the new layers.
fn Model.only_needs_clear(self, bar: Bar) -> Bool {
  added = @cased(bar)
  if added.size == 1 or not @can_pin(bar) { return false }
  after = @wall_with(added)
  for at in @place..@place + added.size {
    for other, color in after {
      if color != after[at] and not @says(:quiet, color, after[at], (at - other).abs() == 1) {
        return false
      }
    }
  }

  true
}

fn Model.picks(self, tick: Tick, bar: Bar) -> Bool {
  if not @can_pin(bar) { return false }
  if tick.column == :needs_clear { return @only_needs_clear(bar) }
  answers = @staying()
    .filter(pinned => pinned != bar and (tick.against is none or tick.against == pinned))
    .map(pinned => @says(tick.column, pinned, bar, @is_neighbor(pinned)))
  if answers.is_empty() { return false }  // That's its own line.
  if tick.column is :quiet | :moves_alike { not answers.has(false) } else { answers.has(true) }
}

fn Model.fits_traits(self, bar: Bar) -> Bool {
  for at, answer in answers_of(bar) {
    if trait_boxes[at].any(name => @traits.has(name)) and not @traits.has(answer) { return false }
  }

  true
}

fn Model.listed(self, ticks: [Tick]) -> List<Bar> {
  Bar.all.filter(
    bar => bar.title.lower_ascii().contains(@search)
      and @fits_traits(bar)
      and ticks.all(it => @picks(it, bar))
  )
}

fn Model.count_with_trait(self, name: Text) -> Int {
  Model { ..self, traits: @traits + [name] }.listed(@ticks).size
}

// The colors that would have this trouble with a new layer of `bar`.
fn Model.foes(self, column: Column, bar: Bar) -> Text {
  var titles = List<Text>()
  for color in @staying() {
    if color != bar
        and @says(column, color, bar, @is_neighbor(color))
        and not titles.has(color.title) {
      titles.push(color.title)
    }
  }

  titles.join(", ")
}

// `openings` has the words for a crack, a darkening and an untried pair.
fn Model.foretells(self, bar: Bar, openings: [Str]) -> List<Text> {
  if not @can_pin(bar) { return [] }
  var said = List<Text>()
  for at, column in [Column.cracked, :darkens, :untried] {
    foes = @foes(column, bar)
    if not foes.is_empty() { said.push("{openings[at]} {foes}") }
  }

  said
}

fn Model.warnings_on_card(self, bar: Bar) -> List<Text> {
  @foretells(bar, ["Cracked with", "Darkens on", "Never tried with"])
}

fn Model.warnings_for_clear(self, position: Int) -> List<Text> {
  openings = ["Clear cracked with", "Clear darkens on", "Clear has never been tried with"]
  Model { ..self, place: position, replaces: false }.foretells(:clear, openings)
}

fn Model.seams_for_clear(self) -> List<Int> {
  var stains = List<Int>()
  for at in 1..@layers.size {
    if @says(:darkens, @layers[at - 1], @layers[at], true)
        and not @layers[at - 1..=at].has(:clear) {
      stains.push(at)
    }
  }

  stains
}

fn Model.notices(self) -> List<Text> {
  var due = List<Text>()
  for at, outer in @layers {
    for under, inner in @layers[..at] {
      if inner == outer { continue }
      for (column, words) in [
        (Column.cracked, "cracked in testing"),
        (Column.darkens, "darken where they touch"),
        (Column.untried, "have never been tried together"),
      ] {
        if @says(column, inner, outer, under + 1 == at) {
          due.push("{inner.title} and {outer.title} {words}.")
        }
      }
    }
  }

  has_pair = @layers.any(bar => bar != @layers[0])
  if due.is_empty() and has_pair { ["This wall sits quietly."] } else { due }
}

fn Model.stays_clean(self, bar: Bar) -> Bool {
  for at, layer in @layers {
    for neighbor in [at - 1, at + 1].filter_map(it => @layers.get(it)) {
      if layer == bar
          and neighbor != bar
          and [Column.darkens, :untried].any(column => @says(column, bar, neighbor, true)) {
        return false
      }
    }
  }

  true
}

fn Model.clean_remarks(self) -> List<Text> {
  var due = List<Text>()
  for at, outer in @layers {
    if @layers[..at].has(outer) or not @stays_clean(outer) { continue }
    for inner in Bar.all {
      if @layers[..at].has(inner) and @stays_clean(inner) and @says(:darkens, inner, outer, true) {
        due.push("The glass between {inner.title} and {outer.title} keeps them clean.")
      }
    }
  }

  due
}

fn take_step(tab: BrowserTab, edit model: Model, step: Step) {
  layers = copy model.layers
  match step {
    :pin(color) => if model.can_pin(color.bar) {
      tab.click(on_card(color.bar.title, ".pin"))
      (place, replaces) = (model.place, model.replaces)
      model.change_wall(model.wall_with([color.bar]))
      if replaces { model = Model { ..model, place, replaces } }
    }
    :pin_with_clear(number) => {
      cured = model.listed(model.ticks).filter(bar => model.only_needs_clear(bar))
      if cured.is_empty() { return }
      bar = cured[number % cured.size]
      tab.click("{bar.title}: Pin with clear")
      model.change_wall(model.wall_with(model.cased(bar)))
    }
    // The places are numbered from the inside out, so an odd one is instead of a layer.
    :hunt(number) => if not layers.is_empty() {
      choice = number % (2 * layers.size + 1)
      model = Model {
        ..model,
        place: choice / 2,
        replaces: choice % 2 == 1,
        ticks: model.ticks_had,
      }

      hunt(tab, model.place_name())
    }
    :remove(number) => if not layers.is_empty() {
      at = number % layers.size
      tab.click("Remove layer {at + 1}, {layers[at].title}")
      model.change_wall(layers[..at] + layers[at + 1..])
    }
    :put_clear(number) => {
      stains = model.seams_for_clear()
      if stains.is_empty() { return }
      at = stains[number % stains.size]
      tab.click("Put clear between layers {at} and {at + 1}")
      model.change_wall(layers[..at] + [Bar.clear] + layers[at..])
    }
    :undo => {
      model.layers = model.earlier.pop() else return
      model.go_outside()
      tab.click("Undo")
    }
    :tick(number, column) => {
      if model.lines().is_empty() { return }
      line = number % model.lines().size
      if not columns_on(model.lines()[line]).has(column) { return }
      tick = Tick { against: model.lines()[line], column }
      tab.click(model.box_for(tick))
      model.ticks = if model.ticks.has(tick) {
        model.ticks.filter(it => it != tick)
      } else {
        model.ticks_with(tick)
      }
    }
    :toggle_trait(name) => {
      tab.click(name)
      if model.traits.has(name) {
        model.traits.retain(it => it != name)
      } else {
        model.traits.push(name)
      }
    }
    :toggle_search => {
      model.search = if model.search.is_empty() { "l" } else { "" }
      tab.type("Find a bar by name", model.search)
    }
    :file_in_another_tab(Firing { one, other, moved_alike, darkened, cracked }) => {
      day = time.Date { year: 2026, month: 6, day: 5 }
      model.own.push(Slip {
        first: one.bar,
        second: other.bar,
        day,
        moved_alike,
        darkened,
        cracked,
      })

      store_slips(tab, model.own.map(slip => json.encode(slip)))
    }
  }

  model.fit_ticks_to_lines()

  // A change to the wall or to a behavior's tick forgets the ticks that were set aside.
  if model.layers != layers or step is :tick(_, _) { model.ticks_had = model.ticks }
}

fn titles(bars: [Bar]) -> List<Text> { bars.map(bar => "{bar.title}") }

fn expect_agreement(steps: [Step]) {
  tab = open_with([])
  var model = Model {}
  for step in [Step.pin(:canary), :pin(:kingfisher)] + steps {
    // A bar can only be pinned while its card is showing.
    if step is :pin(color) and not model.listed(model.ticks).has(color.bar) {
      tab.click("Show all")
      model = Model { ..model, ticks: [], ticks_had: [], traits: [], search: "" }
    }

    take_step(tab, edit model, step)
    wait(1s)  // Otherwise the next click may be taken for half of a double one.
    expect layers_shown(tab) == titles(model.layers)
    expect notices(tab).sorted() == model.notices().sorted()
    expect clean_remarks(tab).sorted() == model.clean_remarks().sorted()
    expect bars_shown(tab) == titles(model.listed(model.ticks))
    expect tab.texts(css(".bar-card :is(.tone-cracked, .tone-darkens, .tone-untried)"))
      == model.listed(model.ticks).flat_map(bar => model.warnings_on_card(bar))
    expect tab.texts(css(".cell .count")) == model.lines().flat_map(
      against => columns_on(against)
        .map(column => "{model.listed(model.ticks_with(Tick { against, column })).size}")
    )
    expect tab.count(css(".cell :checked")) == model.ticks.size
    for tick in model.ticks { expect tab.is_checked(model.box_for(tick)) }
    expect traits_ticked(tab).sorted() == model.traits.sorted()
    expect tab.texts(css(".trait-facets .count"))
      == trait_boxes.flat_map(names => names.map(name => "{model.count_with_trait(name)}"))
    expect tab.texts(css(".bar-card:has(.pin:disabled) h3"))
      == titles(model.listed(model.ticks).filter(bar => not model.can_pin(bar)))
    expect tab.texts(css(".bar-card:has(.with-clear) h3"))
      == titles(model.listed(model.ticks).filter(bar => model.only_needs_clear(bar)))
    if model.layers.is_empty() { continue }
    expect place_shown(tab) == model.place_name()
    expect forewarnings(tab, "Add a layer of clear") == model.warnings_for_clear(model.layers.size)
    for at in model.seams_for_clear() {
      expect forewarnings(tab, "Put clear between layers {at} and {at + 1}")
        == model.warnings_for_clear(at)
    }
  }
}

fn random_step(edit rng: Rng) -> Step {
  number = u8(rng.below(256))
  one = Color.all[rng.below(Color.all.size)]
  other = Color.all.filter(it => it != one)[rng.below(Color.all.size - 1)]
  match rng.below(13) {
    0..=2 => :pin(one)
    3 => :remove(number)
    4 | 5 => :put_clear(number)
    6 => :undo
    7..=9 => :tick(number, Column.all[rng.below(Column.all.size)])
    10 => :toggle_search
    else => :file_in_another_tab(Firing {
      one,
      other,
      moved_alike: rng.below(2) == 0,
      darkened: rng.below(2) == 0,
      cracked: rng.below(4) == 0,
    })
  }
}

// Generated steps would open Chromium 200 times, so these are a few long walks instead.
test "the page agrees with a plain model after every step" {
  set_time_limit(120s)
  var rng = random.new(each(1, 2, 3, 4))
  expect_agreement(List.filled_by(25, _ => random_step(edit rng)))
}

fn hunting_step(edit rng: Rng) -> Step {
  match rng.below(8) {
    0..=2 => :hunt(u8(rng.below(256)))
    3 => :pin_with_clear(u8(rng.below(256)))
    else => random_step(edit rng)
  }
}

test "the page agrees with a plain model as she hunts all over the wall" {
  set_time_limit(120s)
  var rng = random.new(each(5, 6, 7, 8))
  expect_agreement(List.filled_by(25, _ => hunting_step(edit rng)))
}

fn browsing_step(edit rng: Rng) -> Step {
  if rng.below(3) == 0 { return hunting_step(edit rng) }
  names = trait_boxes[rng.below(trait_boxes.size)]
  :toggle_trait(names[rng.below(names.size)])
}

test "the page agrees with a plain model as she ticks several boxes under each trait" {
  set_time_limit(120s)
  var rng = random.new(each(9, 10, 11))

  // A wide start keeps the list from being empty for most of the walk.
  wide: List<Text> = [
    "Blue", "Teal", "Yellow", "Neutral", "Transparent", "Opaque", "Soft", "Medium",
    "Stays the same", "Turns metallic",
  ]

  start = wide.map(name => Step.toggle_trait(name)) + [Step.tick(1, :moves_alike)]
  expect_agreement(start + List.filled_by(20, _ => browsing_step(edit rng)))
}

fn wandering_step(edit rng: Rng) -> Step {
  number = u8(rng.below(256))
  match rng.below(10) {
    0..=5 => :hunt(number)
    6 | 7 => :tick(number, Column.all[rng.below(Column.all.size)])
    else => browsing_step(edit rng)
  }
}

test "the page agrees with a plain model as she ticks, looks at other places and comes back" {
  set_time_limit(120s)
  var rng = random.new(each(12, 13, 14))
  start: List<Step> = [:tick(0, :moves_alike), :tick(1, :quiet), :tick(2, :untried)]
  expect_agreement(start + List.filled_by(20, _ => wandering_step(edit rng)))
}

test "the page agrees with a plain model at every place, with clear that darkens on one color" {
  set_time_limit(120s)
  stain = Firing { one: :clear, other: :delft, moved_alike: true, darkened: true, cracked: false }
  start: List<Step> = [:pin(:canary), :pin(:delft), :file_in_another_tab(stain)]
  expect_agreement(start + List.filled_by(9, at => Step.hunt(u8(at))))
}

test "the page agrees with a plain model on clear at each of three seams that darken" {
  expect_agreement([
    :pin(:canary), :pin(:kingfisher), :put_clear(2), :undo, :put_clear(1), :put_clear(0),
  ])
}

test "the page agrees with a plain model on which ticks a lone color is left with" {
  expect_agreement([
    :tick(0, :cracked), :tick(0, :moves_alike), :tick(1, :quiet), :remove(1), :undo,
  ])
}

test "the page agrees with a plain model on clear that her slips set against a repeated color" {
  stain = Firing { one: :clear, other: :delft, moved_alike: true, darkened: true, cracked: false }
  expect_agreement([
    :pin(:delft),
    :pin(:kingfisher),
    :file_in_another_tab(Firing { ..stain, one: :kingfisher }),
    :file_in_another_tab(stain),
    :file_in_another_tab(Firing { ..stain, other: :kingfisher, cracked: true }),
    :put_clear(1),
    :pin(:clear),
  ])
}

test "the page agrees with a plain model on what's kept clean, as untried glass comes and goes" {
  set_time_limit(120s)
  sound = Firing {
    one: :moonlight,
    other: :canary,
    moved_alike: true,
    darkened: false,
    cracked: false,
  }

  expect_agreement([
    :put_clear(0), :hunt(0), :pin(:moonlight), :hunt(2), :pin(:clear), :pin(:clear), :pin(:canary),
    :pin(:moonlight), :file_in_another_tab(sound),
  ])
}
