const layers: List<Bar> = [:canary, :delft, :clear]

test "a bar goes in at each kind of place" {
  expect Gap(layers, :outside).filled_with(:lapis) == [:canary, :delft, :clear, :lapis]
  expect Gap(layers, :under(0)).filled_with(:lapis) == [:lapis, :canary, :delft, :clear]
  expect Gap(layers, :under(2)).filled_with(:lapis) == [:canary, :delft, :lapis, :clear]
  expect Gap(layers, :instead_of(1)).filled_with(:lapis) == [:canary, :lapis, :clear]
}

fn refused_at(place: Place) -> List<Bar> {
  Bar.all.filter(bar => not Gap(layers, place).admits(bar))
}

test "a bar can't go beside itself or replace itself" {
  expect refused_at(:outside) == [:clear]
  expect refused_at(:under(0)) == [:canary]
  expect refused_at(:under(2)) == [:delft, :clear]
  expect refused_at(:instead_of(0)) == [:canary, :delft]
  expect refused_at(:instead_of(1)) == [:canary, :delft, :clear]
}
