test "a tick replaces its rival and keeps the rest" {
  moves = Facet.against(:whole_wall, :moves_alike)
  ticks = Ticks().choosing(:hue(:red)).choosing(moves).choosing(:against(:whole_wall, :cracked))
  expect ticks.choosing(:hue(:blue)).choosing(:against(:whole_wall, :quiet)).facets
    == [:hue(:red), moves, :hue(:blue), :against(:whole_wall, :quiet)]
}

test "a tick goes when its row of facets does" {
  quiet = Facet.against(:whole_wall, :quiet)
  ticks = Ticks().choosing(:hue(:red)).choosing(quiet).choosing(:against(:layer(:canary), :quiet))
  expect ticks.fitted_to([:canary, :clear]) == ticks
  expect ticks.fitted_to([:canary]).facets == [:hue(:red), quiet]
  expect ticks.fitted_to([]).facets == [:hue(:red)]
}
