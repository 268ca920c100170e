import ./grid { square_at }
import ./sample

const uphill_roof = square_at(4, 1)

// This takes a set, since `Run.step` forbids a repeated roof.
fn after_shower(roofs: Set<Square>) -> Run {
  dyed = roofs.keys()
  var run = Run.new(Model.new(sample.neighborhood()))
  for tick in 0..400 { run.step(2, tick, dyed) }
  run
}

test "dye from a roof across the neighborhood reaches the low corner" {
  run = after_shower(Set.of([uphill_roof]))
  expect run.dye.released_ml == 800_000
  expect run.dye.ml.surface[sample.low_corner] > 0 and run.dye.ml.discharged > 0
  expect run.dye.ml.surface[square_at(20, 3)] == 0
}

test "the water is the same with dye as without" {
  plain = after_shower(Set())
  expect plain.dye.ml == pools.Pools {}
  dyed = after_shower(Set.of([uphill_roof]))
  expect dyed.water == plain.water and dyed.turns == plain.turns
}

test "if all of the rain is dyed, all of the water is" {
  run = after_shower(Set.of(List.filled_by(square_count, square => Square(square))))
  for square in 0..square_count {
    expect run.dye.ml.surface[square] == run.water.liters.surface[square] * 1000
    expect run.dye.ml.pipes[square] == run.water.liters.pipes[square] * 1000
  }
}

test "a barrel that's removed tips out its dye with its water" {
  var run = Run.new(Model.new(sample.neighborhood()))
  run.set_fix(uphill_roof, :barrel)
  for tick in 0..50 { run.step(2, tick, [uphill_roof]) }
  expect run.dye_per_mille(:store(uphill_roof)) == 1000
  run.set_fix(uphill_roof, none)
  expect run.dye.ml.stores[uphill_roof] == 0 and run.dye.ml.surface[uphill_roof] == 100_000
}
