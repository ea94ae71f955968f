import time
import ./shoebox { studio_slips }
import ./ticks { Ticks }

fn blues(layers: [Bar], subject: Subject, behavior: Behavior) -> List<Bar> {
  ticks = Ticks().choosing(:hue(:blue)).choosing(:against(subject, behavior))
  ticks.matching(shelf(studio_slips, Gap(layers, :outside))).map(candidate => candidate.bar)
}

test "the blues are sorted by how they'd sit on Canary" {
  expect blues([:canary], :whole_wall, :quiet) == [:cobalt, :forget_me_not, :lapis]
  expect blues([:canary], :whole_wall, :darkens) == [:kingfisher, :glacier]
  expect blues([:canary], :whole_wall, :cracked) == [:delft, :midnight]
  expect blues([:canary], :whole_wall, :untried) == [:moonlight, :thunderhead]
}

test "an untested bar doesn't move alike, though its stiffness is the same" {
  expect Bar.thunderhead.stiffness == Bar.canary.stiffness
  expect blues([:canary], :whole_wall, :moves_alike)
    == [:cobalt, :kingfisher, :delft, :forget_me_not, :lapis, :glacier]
}

test "clear over Canary changes only which blues darken" {
  layers: List<Bar> = [:canary, :clear]
  expect blues(layers, :layer(:canary), :darkens).is_empty()
  expect blues(layers, :whole_wall, :quiet)
    == [:cobalt, :kingfisher, :forget_me_not, :lapis, :glacier]
  expect blues(layers, :whole_wall, :cracked) == [:delft, :midnight]
  expect blues(layers, :whole_wall, :untried) == [:moonlight, :thunderhead]
  expect blues(layers, :layer(:clear), :untried) == [:thunderhead]
}

// `stains` are more pairs that have darkened, beside the studio's.
fn needs_clear(gap: Gap, bar: Bar, stains: [(Bar, Bar)] = []) -> Bool {
  day = time.Date { year: 2026, month: 6, day: 5 }
  own = stains.map(((first, second)) => Slip { first, second, day, darkened: true })
  Candidate(studio_slips + own, gap, bar).fits(:needs_clear)
}

test "clear that darkens with a neighbor is still a cure on the bar's other side" {
  gap = Gap([:canary, :cobalt], :under(1))
  expect needs_clear(gap, :kingfisher, stains: [(:clear, :cobalt)])
  expect not needs_clear(gap, :kingfisher, stains: [(:clear, :canary)])
}

test "clear is no cure for a darkening that it's a party to" {
  expect not needs_clear(Gap([:canary], :outside), :clear, stains: [(:clear, :canary)])
  expect not needs_clear(Gap([:clear], :outside), :canary, stains: [(:clear, :canary)])
}

test "clear is no cure while it's untried with a layer that stays, however far off" {
  layers: List<Bar> = [:primrose, :canary]
  expect not needs_clear(Gap(layers, :outside), :kingfisher, stains: [(:primrose, :kingfisher)])
  expect needs_clear(Gap(layers, :instead_of(0)), :kingfisher)
}
