import ./grid { Square, square_at, ticks_per_hour }
import ./layout { Cover, Plot }

// A level yard, with the row by the creek raised as a wall.
fn walled(cover: Cover) -> Layout {
  var yard = Layout { plots: [Plot { cover, height: 1000 }; square_count] }
  for column in 0..grid.columns { yard.plots[square_at(column, grid.rows - 1)].height = 3000 }
  yard
}

// Rains `liters_each` on every square in each of `wet_ticks`, and then waits.
fn after_rain(plan: Layout, liters_each: Size, wet_ticks: Size, dry_ticks: Size) -> Water {
  model = Model.new(plan)
  var water = model.dry_water()
  for tick in 0..wet_ticks + dry_ticks {
    model.step(edit water, if tick < wet_ticks { liters_each } else { 0 }, tick)
  }

  water
}

test "a lawn soaks up 15 mm an hour, and paving soaks up none" {
  var lawn = walled(:lawn)
  for edit plot in lawn.plots { plot.height = 0 }
  expect after_rain(lawn, 1, ticks_per_hour, 0).liters.soaked == 15 * 25 * square_count
  expect after_rain(walled(:paving), 1, 100, 0).liters.soaked == 0
}

test "a paved slope sheds all but a film into the creek" {
  var slope = Layout.empty()
  for edit plot in slope.plots { plot.cover = :paving }
  water = after_rain(slope, 100, 1, 600)
  expect water.liters.surface.all(liters => liters == 5)
  expect water.liters.discharged == 95 * square_count
}

test "water gathers in a hollow, and settles level" {
  var yard = walled(:paving)
  (deep, shallow) = (square_at(5, 5), square_at(6, 5))
  yard.plots[deep].height = 800
  yard.plots[shallow].height = 900
  water = after_rain(yard, 500, 1, 1500)
  expect (water.liters.surface[deep] - water.liters.surface[shallow] - 2500).abs() <= 1
  expect water.liters.surface[shallow] > 2500
}

test "a roof sheds onto the lowest ground beside it, and no water runs onto it" {
  var yard = walled(:paving)
  (roof, hollow) = (square_at(5, 5), square_at(4, 5))
  yard.plots[roof] = Plot { cover: :roof, height: 0 }
  yard.plots[hollow].height = 990
  expect Model.new(yard).downspouts == [Downspout { roofs: [roof], onto: :surface(hollow) }]
  expect after_rain(yard, 500, 1, 100).liters.surface[roof] == 0
}

test "a roof over the whole map sheds into the creek" {
  water = after_rain(walled(:roof), 10, 1, 20)
  expect water.liters.discharged == water.rained
}
