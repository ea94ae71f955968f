import ./shoebox { studio_slips }

fn blues(layers: [Bar], subject: Subject, behavior: Behavior) -> List<Bar> {
  ticks = Ticks().choosing(:hue(:blue)).choosing(:against(subject, behavior))
  ticks.matching(shelf(studio_slips, Gap(layers, :outside))).map(candidate => candidate.bar)
}

test "the blues are sorted by how they'd sit on Canary" {
  expect blues([:canary], :whole_wall, :quiet) == [:cobalt, :forget_me_not, :lapis]
  expect blues([:canary], :whole_wall, :darkens) == [:kingfisher, :glacier]
  expect blues([:canary], :whole_wall, :cracked) == [:delft, :midnight]
  expect blues([:canary], :whole_wall, :untried) == [:moonlight, :thunderhead]
}

test "an untested bar doesn't move alike, though its stiffness is the same" {
  expect Bar.thunderhead.stiffness == Bar.canary.stiffness
  expect blues([:canary], :whole_wall, :moves_alike)
    == [:cobalt, :kingfisher, :delft, :forget_me_not, :lapis, :glacier]
}

test "clear over Canary changes only which blues darken" {
  layers: List<Bar> = [:canary, :clear]
  expect blues(layers, :layer(:canary), :darkens).is_empty()
  expect blues(layers, :whole_wall, :quiet)
    == [:cobalt, :kingfisher, :forget_me_not, :lapis, :glacier]
  expect blues(layers, :whole_wall, :cracked) == [:delft, :midnight]
  expect blues(layers, :whole_wall, :untried) == [:moonlight, :thunderhead]
  expect blues(layers, :layer(:clear), :untried) == [:thunderhead]
}

test "a tick replaces its rival and keeps the rest" {
  moves = Facet.against(:whole_wall, :moves_alike)
  ticks = Ticks().choosing(:hue(:red)).choosing(moves).choosing(:against(:whole_wall, :cracked))
  expect ticks.choosing(:hue(:blue)).choosing(:against(:whole_wall, :quiet)).facets
    == [moves, :hue(:blue), :against(:whole_wall, :quiet)]
}

test "a tick goes when its row of facets does" {
  quiet = Facet.against(:whole_wall, :quiet)
  ticks = Ticks().choosing(:hue(:red)).choosing(quiet).choosing(:against(:layer(:canary), :quiet))
  expect ticks.fitted_to([:canary, :clear]) == ticks
  expect ticks.fitted_to([:canary]).facets == [:hue(:red), quiet]
  expect ticks.fitted_to([]).facets == [:hue(:red)]
}
