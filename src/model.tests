import ./grid { square_at, ticks_per_hour }
import ./layout { Cover, Pipe, PipeSize, Plot }
import ./layout_screen { direction_at }
import ./plans { add_drains, add_manholes, block, lay }
import ./streets {
  after_rain, in_a_downpour, lower_drain, manhole, moved, pipe_discharge, spilled, street,
  upper_drain, with_fix,
}

// A level yard, with the row by the creek raised as a wall.
fn walled(cover: Cover) -> Layout {
  var yard = Layout { plots: [Plot { cover, height: 1000 }; square_count] }
  for column in 0..grid.columns { yard.plots[square_at(column, grid.rows - 1)].height = 3000 }
  yard
}

test "a lawn soaks up 15 mm an hour, and paving soaks up none" {
  var lawn = walled(:lawn)
  for edit plot in lawn.plots { plot.height = 0 }
  expect after_rain(lawn, 1, ticks_per_hour, 0).liters.soaked == 15 * 25 * square_count
  expect after_rain(walled(:paving), 1, 100, 0).liters.soaked == 0
}

test "a paved slope sheds all but a film into the creek" {
  var slope = Layout.empty()
  for edit plot in slope.plots { plot.cover = :paving }
  water = after_rain(slope, 100, 1, 600)
  expect water.liters.surface.all(liters => liters == 5)
  expect water.liters.discharged == 95 * square_count
}

test "3 mm stays on a lawn, and any more runs off" {
  slope = Layout.empty()
  var water = Model.new(slope).dry_water()
  water.rain(75)
  ground.run_downhill(edit water, slope)
  expect water.moves.is_empty()
  water.rain(1)
  for _ in 0..100 { ground.run_downhill(edit water, slope) }
  expect water.liters.surface.all(liters => liters == 75)
}

test "water runs faster over paving than lawn, and twice as fast down four times the slope" {
  (cover, film, level_mm, liters) =
    each((Cover.paving, 5, 400, 900), (Cover.paving, 5, 1600, 1800), (Cover.lawn, 75, 400, 200))

  // Only the row by the creek is open, and its water stands 40 or 160 cm above the bank.
  var bank = walled(:roof)
  for column in 0..grid.columns {
    bank.plots[square_at(column, grid.rows - 1)] = Plot { cover, height: level_mm - 72 - film / 25 }
  }

  var water = Model.new(bank).dry_water()
  water.rain(1800 + film)
  ground.run_downhill(edit water, bank)
  expect water.liters.discharged == liters * grid.columns
}

test "water gathers in a hollow, and settles level" {
  var yard = walled(:paving)
  (deep, shallow) = (square_at(5, 5), square_at(6, 5))
  yard.plots[deep].height = 800
  yard.plots[shallow].height = 900
  water = after_rain(yard, 500, 1, 1500)

  // The last liter has three equally good ways to go, so it waits.
  expect (water.liters.surface[deep] - water.liters.surface[shallow] - 2500).abs() <= 2
  expect water.liters.surface[shallow] > 2500
}

test "a roof sheds onto the lowest ground beside it, and no water runs onto it" {
  var yard = walled(:paving)
  (roof, hollow) = (square_at(5, 5), square_at(4, 5))
  yard.plots[roof] = Plot { cover: :roof, height: 0 }
  yard.plots[hollow].height = 990
  expect Model.new(yard).downspouts == [Downspout { roofs: [roof], stops: [:ground([hollow])] }]
  expect after_rain(yard, 500, 1, 100).liters.surface[roof] == 0
}

test "a roof sheds a tenth of its water in a tick" {
  expect after_rain(walled(:roof), 100, 1, 1).liters.surface.all(liters => liters == 81)
}

test "a roof over the whole map sheds into the creek" {
  water = after_rain(walled(:roof), 10, 1, 20)
  expect water.liters.discharged == water.rained
}

test "a pipe that's large enough carries all that its drain takes" {
  water = in_a_downpour(street(3))
  expect pipe_discharge(water) == 75 and spilled(water, manhole) == 0
}

test "each size of pipe carries its liters a second, when it's given more" {
  size = each(1..10)
  var plan = street(size)
  lay(edit plan, 9, [(5, 0), (5, 12)])
  add_drains(edit plan, block((5, 0), (5, 12)))
  liters_per_second = [10, 20, 30, 40, 60, 80, 120, 160, 240][size - 1]
  expect pipe_discharge(after_rain(plan, 100, 40, 0)) == 3 * liters_per_second
}

test "what a small pipe can't accept comes up through the manhole above it" {
  water = in_a_downpour(street(1))
  expect pipe_discharge(water) == 30 and spilled(water, manhole) == 45
}

test "with no manhole, what a small pipe can't accept stays upstream, and the drain takes less" {
  var plan = street(1)
  plan.plots[manhole].pipe = Pipe { size: 9 }
  water = in_a_downpour(plan)
  expect water.room_in_pipe(upper_drain) == 0 and spilled(water, manhole) == 0
  expect moved(water, :surface(upper_drain), :pipe(upper_drain)) == 30
}

test "a drain further down takes water if its pipe has room, and not if it's full" {
  var plan = street(1)
  add_drains(edit plan, [lower_drain])
  expect moved(in_a_downpour(plan), :surface(lower_drain), :pipe(lower_drain)) == 0

  lay(edit plan, 9, [(5, 10), (5, 14)])
  expect pipe_discharge(in_a_downpour(plan)) == 105
}

test "a pipe that's cut off from the creek backs up through its manhole" {
  var plan = street(3)
  plan.plots[lower_drain].pipe = none
  water = in_a_downpour(plan)
  expect pipe_discharge(water) == 0 and spilled(water, manhole) == 75
  expect direction_at(Model.new(plan).sewer, square_at(5, 9)) is none
}

test "water doesn't come up through a manhole that's higher than every drain" {
  var plan = street(1)
  plan.plots[manhole].height = 2000
  expect spilled(in_a_downpour(plan), manhole) == 0
}

test "a manhole fills a pit to the level of the lowest drain upstream, and no higher" {
  var plan = street(1)
  for edit plot in plan.plots { plot.cover = :roof }
  for row in [2, 4, 6] { plan.plots[square_at(5, row)].cover = :paving }
  add_drains(edit plan, [square_at(5, 4)])

  // The roofs all shed by the garden on the upper drain, so only the manhole feeds its pit.
  (upper_height, lower_height) = each((900, 800), (800, 900))
  plan.plots[upper_drain].height = upper_height
  plan.plots[square_at(5, 4)].height = lower_height
  (model, wet) = with_fix(plan, upper_drain, :garden, 100, 1)
  var water = wet, turns = Turns.new()
  for tick in 0..400 { model.step(edit water, edit turns, 0, tick) }

  // The upper drain is deep under water, and the other is dry.
  expect ground.level(plan, water, manhole) == lower_height * 25
}

test "a drain's level counts the water on it, so a manhole can spill on level ground" {
  var plan = street(1)
  for edit plot in plan.plots { plot.height = 1000 }
  model = Model.new(plan)
  var water = model.dry_water()
  water.rain(10_000)
  water.move_all(:surface(manhole), :soil)

  // Only the pipes run, until the manhole stops.
  while water.liters.surface[manhole] == 0 or spilled(water, manhole) > 0 {
    water.rain(0)
    flow.run_pipes(edit water, model.sewer, plan, Fixes {})
    flow.take_in_drains(edit water, plan)
    expect water.liters.surface[upper_drain] > 0
  }

  // The two were level at the last spill, and the drain has taken two ticks' water since.
  expect 0 <= water.liters.surface[manhole] - water.liters.surface[upper_drain] <= 2 * 75
}

test "a low drain on one branch stops a manhole from spilling the other's water too" {
  var plan = street(1)
  lay(edit plan, 9, [(1, 6), (4, 6)])
  add_drains(edit plan, [square_at(1, 6)])
  expect spilled(in_a_downpour(plan), manhole) > 0
  plan.plots[manhole].height += 150
  expect spilled(in_a_downpour(plan), manhole) == 0
}

test "a spur gets nothing from a full main, even if it ends in a ring" {
  var plan = street(1)
  plan.plots[manhole].pipe = Pipe { size: 9 }
  spur = [(6, 5), (7, 5), (8, 5), (8, 4), (7, 4)].first_items(each(1, 5))
  lay(edit plan, 4, spur)
  add_manholes(edit plan, spur.map(((column, row)) => square_at(column, row)))
  water = in_a_downpour(plan)
  expect water.room_in_pipe(square_at(5, 5)) == 0
  for (column, row) in spur {
    expect water.liters.pipes[square_at(column, row)] == 0
      and spilled(water, square_at(column, row)) == 0
  }
}

test "pipes run to the creek whatever the ground does, or else to their lowest square" {
  var plan = street(3)
  plan.plots[square_at(5, 4)].height = 0
  expect direction_at(Model.new(plan).sewer, manhole) == :south
  plan.plots[lower_drain].pipe = none
  sewer = Model.new(plan).sewer
  expect direction_at(sewer, manhole) == :north and direction_at(sewer, upper_drain) == :south
  expect direction_at(sewer, square_at(5, 4)) is none
}

test "pipes that meet share the room in proportion to what they bring" {
  var plan = street(1)
  (junction, branch) = (square_at(5, 7), square_at(4, 7))
  lay(edit plan, 9, [(4, 7)])
  model = Model.new(plan)
  var water = model.dry_water(), turns = Turns.new()
  water.rain(400)
  water.move(:surface(manhole), :pipe(manhole), 400)
  water.move(:surface(branch), :pipe(branch), 100)
  model.step(edit water, edit turns, 0, 0)
  expect moved(water, :pipe(manhole), :pipe(junction)) == 24
  expect moved(water, :pipe(branch), :pipe(junction)) == 6
}

test "two pipes that meet at a full one both back up" {
  var plan = street(1)
  branch = square_at(4, 6)
  lay(edit plan, 9, [(3, 2), (3, 6), (4, 6)])
  add_drains(edit plan, [square_at(3, 2)])
  water = in_a_downpour(plan)
  expect moved(water, :pipe(branch), :surface(manhole)) == 60 and spilled(water, manhole) == 120
}

test "a fork fills both of its pipes before anything spills" {
  var plan = street(1)
  (west, east) = (square_at(4, 6), square_at(6, 6))
  for square in block((5, 7), (5, 14)) { plan.plots[square].pipe = none }
  for column in [4, 6] { lay(edit plan, 2, [(column, 6), (column, 14)]) }
  add_manholes(edit plan, [west, east])
  water = in_a_downpour(plan)
  expect moved(water, :pipe(manhole), :pipe(west)) + moved(water, :pipe(manhole), :pipe(east)) == 75
}

// The street's pipe forks into two columns, and one of them has this size from row 11 on.
fn forked(narrow: Int, wide: Int, narrow_size: PipeSize) -> Layout {
  var plan = street(9)
  for square in block((5, 7), (5, 14)) { plan.plots[square].pipe = none }
  lay(edit plan, 9, [(narrow, 6), (narrow, 10)])
  lay(edit plan, narrow_size, [(narrow, 11), (narrow, 14)])
  lay(edit plan, 9, [(wide, 6), (wide, 14)])
  plan
}

test "a fork uses both of its pipes, whichever side has a narrow place further down" {
  (narrow, wide) = each((4, 6), (6, 4))
  var plan = forked(narrow, wide, 2)

  // The narrow place carries 60 liters a tick, which is enough for half of the drain's 75.
  above_narrow = square_at(narrow, 10)
  add_manholes(edit plan, [above_narrow])
  water = in_a_downpour(plan)
  expect spilled(water, above_narrow) == 0
  discharges = [narrow, wide].map(column => moved(water, :pipe(square_at(column, 14)), :creek))
  expect discharges.sorted() == [37, 38]
}

test "a fork's narrow side doesn't spill while its wide side has room" {
  (narrow, wide) = each((4, 6), (6, 4))
  var plan = forked(narrow, wide, 1)
  above_narrow = square_at(narrow, 10)
  add_manholes(edit plan, [above_narrow])
  water = in_a_downpour(plan)
  expect spilled(water, above_narrow) == 0
  expect [narrow, wide].map(column => moved(water, :pipe(square_at(column, 14)), :creek))
    == [30, 45]
}

fn yard_with_roof(roof: Square) -> Layout {
  var yard = walled(:paving)
  yard.plots[roof].cover = :roof
  yard
}

test "a barrel catches its roof's water until it's full" {
  roof = square_at(5, 5)
  (_, early) = with_fix(yard_with_roof(roof), roof, :barrel, 2, 100)
  expect early.liters.stores[roof] + early.liters.surface[roof] == 200
  (model, late) = with_fix(yard_with_roof(roof), roof, :barrel, 2, 300)
  expect late.liters.stores[roof] == 400
  [:ground(beside)] = model.downspouts[0].stops else panic("it has just one stop")
  expect beside.sum(square => moved(late, :surface(roof), :surface(square))) == 2
}

test "a garden beside a house takes its downspout, even uphill" {
  (roof, bed) = (square_at(5, 5), square_at(6, 5))
  var yard = yard_with_roof(roof)
  yard.plots[bed].height += 50
  (_, water) = with_fix(yard, bed, :garden, 2, 100)
  expect moved(water, :surface(roof), :surface(bed)) == 2
}

test "a garden holds 5,000 liters and soaks away 100 mm an hour" {
  bed = square_at(6, 5)
  (_, water) = with_fix(walled(:paving), bed, :garden, 10, ticks_per_hour)
  expect water.liters.soaked == 2500
  expect water.liters.stores[bed] + moved(water, :store(bed), :soil) == 5000
}

test "a tank on a pipe takes what would have spilled, until it's full" {
  (_, early) = with_fix(street(1), manhole, :tank, 60, 40)
  expect moved(early, :pipe(square_at(5, 5)), :store(manhole)) == 45
  expect spilled(early, manhole) == 0
  (_, late) = with_fix(street(1), manhole, :tank, 60, 200)
  expect late.liters.stores[manhole] == 15_000 and spilled(late, manhole) == 45
}

test "a tank empties into its pipe after the storm" {
  (model, full) = with_fix(street(1), manhole, :tank, 60, 200)
  var water = full, turns = Turns.new()
  for tick in 0..3 * ticks_per_hour { model.step(edit water, edit turns, 0, tick) }
  expect water.liters.stores[manhole] == 0
}

test "a fix that's removed tips its water out" {
  (built, full) = with_fix(street(1), manhole, :tank, 60, 200)
  var model = built, water = copy full
  model.set_fix(edit water, manhole, none)
  expect water.liters.stores[manhole] == 0
  expect water.liters.surface[manhole] == full.liters.surface[manhole] + 15_000
}

test "a fix that's replaced tips its water out, and one that's set again keeps it" {
  (built, full) = with_fix(street(1), manhole, :tank, 60, 200)
  var model = built, water = copy full
  model.set_fix(edit water, manhole, :tank)
  expect water == full
  model.set_fix(edit water, manhole, :garden)
  expect water.liters.stores[manhole] == 0
  expect water.liters.surface[manhole] == full.liters.surface[manhole] + 15_000
}

test "a downspout goes back to the lowest ground when its garden is removed" {
  (roof, bed, hollow) = (square_at(5, 5), square_at(6, 5), square_at(4, 5))
  var yard = yard_with_roof(roof)
  yard.plots[hollow].height -= 50
  (built, wet) = with_fix(yard, bed, :garden, 2, 1)
  var model = built, water = wet
  model.set_fix(edit water, bed, none)
  expect model.downspouts == [Downspout { roofs: [roof], stops: [:ground([hollow])] }]
}

const outfall = square_at(5, 14)

test "a resized pipe carries its new rate from the very next tick" {
  var model = Model.new(street(3)), water = in_a_downpour(street(3)), turns = Turns.new()
  model.resize_pipe(edit water, outfall, 1)
  for tick in 0..40 {
    model.step(edit water, edit turns, 60, tick)
    expect pipe_discharge(water) == 30
  }

  model.resize_pipe(edit water, outfall, 3)
  model.step(edit water, edit turns, 60, 0)
  expect pipe_discharge(water) == 75
}

test "a backlog never comes up, even under a roof, and all goes down its pipe in the end" {
  narrowed = square_at(5, 9)
  var plan = street(3)
  plan.plots[narrowed].cover = each(:roof, :paving)
  var model = Model.new(plan), water = in_a_downpour(plan), turns = Turns.new()
  before = copy water.liters
  model.resize_pipe(edit water, narrowed, 1)
  expect water.liters.backlogs[narrowed] == 45 and water.liters.surface == before.surface

  var returned = 0
  for tick in 0..600 {
    model.step(edit water, edit turns, 0, tick)
    returned += moved(water, :backlog(narrowed), :pipe(narrowed))
    expect water.liters.backlogs[narrowed] == 0 or water.room_in_pipe(narrowed) == 0
  }

  expect returned == 45 and water.liters.backlogs[narrowed] == 0
}

test "a backlog goes into its pipe before the drain's water does" {
  var model = Model.new(street(3)), water = in_a_downpour(street(3)), turns = Turns.new()
  model.resize_pipe(edit water, upper_drain, 1)
  for (from_backlog, from_drain) in [(30, 0), (15, 15), (0, 30)] {
    model.step(edit water, edit turns, 60, 0)
    expect moved(water, :backlog(upper_drain), :pipe(upper_drain)) == from_backlog
    expect moved(water, :surface(upper_drain), :pipe(upper_drain)) == from_drain
  }
}
