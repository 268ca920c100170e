import ./grid { square_at }
import ./layout { Layout, Plot }
import ./model { Model }

const yard = square_at(5, 5)
const roof = square_at(5, 4)

// Roofs, except for a paved yard that they all shed into.
fn courtyard() -> Run {
  var plan = Layout { plots: [Plot { cover: :roof }; square_count] }
  plan.plots[yard].cover = :paving
  Run.new(Model.new(plan))
}

test "a flood is 5 cm or more" {
  expect not Puddle { liters: 1249 }.is_flood() and Puddle { liters: 1249 }.depth_mm() == 49
  expect Puddle { liters: 1250 }.is_flood() and Puddle { liters: 1250 }.depth_mm() == 50
}

test "only squares that have had a flood count as flooded, or as the worst" {
  var record = Floods.new()
  record.peaks[3] = Puddle { liters: 1249 }
  expect record.area_m2() == 0 and record.worst_square() is none and record.deepest_mm() == 49
  record.peaks[7] = Puddle { liters: 1250 }
  expect record.area_m2() == 25 and record.worst_square() == 7 and record.deepest_mm() == 50
  record.peaks[5] = Puddle { liters: 2000 }
  expect record.area_m2() == 50 and record.worst_square() == 5 and record.deepest_mm() == 80
}

test "a peak keeps the dye that it had, whatever is there later" {
  var run = courtyard(), record = Floods.new()

  // The yard gets its own 10 liters, and a liter from each of 359 roofs, of which one is dyed.
  run.step(10, 0, [roof])
  record.record(run, 0)
  expect record.peaks[yard] == Puddle { liters: 369, violet_ml: 1000 }

  var clear = courtyard()
  clear.step(10, 0, [])
  record.record(clear, 0)
  record.record(courtyard(), 0)
  expect record.peaks[yard] == Puddle { liters: 369, violet_ml: 1000 }

  clear.step(0, 1, [])
  record.record(clear, 0)
  expect record.peaks[yard] == Puddle { liters: 728, violet_ml: 0 }
}

test "each period has the deepest water of that period alone" {
  var wet = courtyard(), record = Floods.new()
  wet.step(10, 0, [])
  for (run, period) in [(courtyard(), 0), (wet, 1), (courtyard(), 1), (courtyard(), 2)] {
    record.record(run, period)
  }

  expect record.depths_mm(yard) == [0, 14, 0]
}

test period_of {
  0, 4800    => 0
  99, 4800   => 0
  100, 4800  => 1
  4799, 4800 => 47
}
