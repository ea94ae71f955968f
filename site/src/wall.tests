import time
import ./places { Place }

const day = time.Date { year: 2025, month: 3, day: 1 }

const box: List<Slip> = [
  Slip { first: :canary, second: :kingfisher, day, darkened: true },
  Slip { first: :delft, second: :canary, day, darkened: true, cracked: true },
  Slip { first: :clear, second: :canary, day },
  Slip { first: :clear, second: :kingfisher, day },
  Slip { first: :clear, second: :delft, day },
]

fn listed(layers: [Bar]) -> List<Text> {
  warnings(box, layers).map(warning => "{warning.trouble.name} {warning.inner}-{warning.outer}")
}

test "a wall with no pair in it has no warnings" {
  expect listed([]).is_empty()
  expect listed([:canary]).is_empty()
  expect listed([:canary, :canary]).is_empty()
}

test "clear lifts a darkening, but only where it's put" {
  layers: List<Bar> = [:canary, :kingfisher, :canary]
  expect listed(layers) == ["darkens 0-1", "darkens 1-2"]
  parted = Gap(layers, :under(1)).filled_with(:clear)
  expect parted == [:canary, :clear, :kingfisher, :canary]
  expect listed(parted) == ["darkens 2-3"]
}

test "a crack reaches through any amount of clear, in either order" {
  expect listed([:canary, :delft]) == ["cracked 0-1", "darkens 0-1"]
  expect listed([:delft, :clear, :clear, :canary]) == ["cracked 0-3"]
}

test "an untested pair stays untested behind clear, which needs testing too" {
  expect listed([:canary, :clear, :lapis]) == ["untried 0-2", "untried 1-2"]
}

test "the worst warnings come first" {
  expect listed([:kingfisher, :canary, :clear, :delft])
    == ["cracked 1-3", "darkens 0-1", "untried 0-3"]
}

test "a bar that's in the wall twice is read once, and touches if it's outermost" {
  found = readings(box, Gap([:canary, :clear, :canary], :outside), :kingfisher)
  expect found.map(reading => (reading.partner, reading.has(:darkens)))
    == [(:canary, true), (:clear, false)]
  expect readings(box, Gap([:canary, :clear], :outside), :kingfisher)
      .map(reading => reading.is_kept_apart())
    == [true, false]
}

fn touched(layers: [Bar], place: Place) -> List<(Bar, Bool)> {
  readings(box, Gap(layers, place), :lapis).map(reading => (reading.partner, reading.is_touching))
}

test "a bar is read against the layers that stay, and touches the one on each side" {
  layers: List<Bar> = [:canary, :delft, :clear]
  expect touched(layers, :under(0)) == [(:canary, true), (:delft, false), (:clear, false)]
  expect touched(layers, :under(2)) == [(:canary, false), (:delft, true), (:clear, true)]
  expect touched(layers, :instead_of(1)) == [(:canary, true), (:clear, true)]
  expect touched([:canary, :delft, :canary], :instead_of(0)) == [(:delft, true), (:canary, false)]
  expect touched([:canary], :instead_of(0)).is_empty()
}
