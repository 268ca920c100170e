import ./grid { square_at }
import ./layout { Opening, Pipe, PipeSize }
import ./plans { add_drains, block, lay, with_detour }
import ./routes
import ./sample { low_corner }
import ./scenes
import ./storm { Preset, Rate }
import ./studies { finished, started }

test "a cloudburst floods the low corner, which drains afterward" {
  study = finished(started())
  expect study.is_over() and study.your_floods.worst_square() == low_corner
  depths = study.your_floods.depths_mm(low_corner)
  expect depths.size == floods.period_count and depths.max() == study.your_floods.deepest_mm()
  expect study.your_floods.deepest_mm() > 200 and depths.last() == 0
}

test "the sample's flood, with its one way to the creek" {
  study = finished(started())
  expect study.your_floods.peaks[low_corner].depth_mm() == 302
  expect study.your_floods.area_m2() == 550 and study.yours.water.liters.discharged == 181_135
}

test "with nothing added, the two neighborhoods are alike" {
  study = finished(started())
  expect study.yours == study.untouched and study.your_floods == study.untouched_floods
}

test "tanks that are added while it rains lower the flood" {
  var study = started()
  study.advance(20 * grid.ticks_per_minute)
  for square in [low_corner, square_at(16, 10)] { study.set_fix(square, :tank) }
  study = finished(study)

  // The tanks hold 30,000 liters, which is 40 mm of a flood that covers about 750 m².
  expect study.your_floods.deepest_mm() + 35 < study.untouched_floods.deepest_mm()
  expect study.your_floods.area_m2() < study.untouched_floods.area_m2()
}

test "a garden over a full pipe takes none of its overflow" {
  bed = square_at(17, 13)
  var plan = sample.neighborhood()
  lay(edit plan, 3, [(17, 13)])
  var study = started(plan)
  study.set_fix(bed, :garden)
  study = finished(study)
  expect study.your_floods.peaks[low_corner].depth_mm() == 315
  expect study.yours.water.liters.soaked == 56_895 and study.yours.water.liters.stores[bed] == 0
}

test "a second tank beside a building fills once the lower one is full" {
  (lower, higher) = (square_at(19, 2), square_at(22, 2))
  var study = started(design: Preset.all_day_rain.storm(), tanks: [lower, higher])
  while study.yours.water.liters.stores[lower] < 15_000 and not study.is_over() { study.step() }
  expect study.yours.water.liters.stores[higher] < 3_152
  stores = finished(study).yours.water.liters.stores
  expect stores[lower] == 15_000 and (stores[higher] - 10_777).abs() <= 100
}

test "a full garden that's soaking its water away doesn't keep the rest from a tank" {
  (lower, higher) = (square_at(19, 2), square_at(22, 2))

  // This is 5 liters a tick on each of the roof's eight squares.
  var study = started(design: Storm.of([240], 20), tanks: [higher])
  study.set_fix(lower, :garden)
  study.advance(10 * grid.ticks_per_minute)
  onto = [lower, higher].map(square => {
    study.yours.water.moves.sum(move => {
      is_from_roof = move.from is :surface(from) and study.layout().is_roof(from)
      if is_from_roof and move.to == :surface(square) { move.liters } else { 0 }
    })
  })

  expect onto[0] <= 3 and onto.sum() == 40
}

// Returns the corner's depth at the end, and those of these manholes that ever spilled.
fn end_mm_and_spills(plan: Layout, manholes: [Square]) -> (Int, Set<Square>) {
  var study = started(plan), spilled = Set<Square>()
  while not study.is_over() {
    study.step()
    spilled.extend(manholes.filter(manhole => study.yours.is_spilling(manhole)))
  }

  (floods.puddle_at(study.yours, low_corner).depth_mm(), spilled)
}

test "a manhole only draws off a flood that's above it" {
  outfall = square_at(17, 14)
  (opening, raised_mm, end_mm, spills) =
    each((Opening.sealed, 0, 306, 0), (Opening.manhole, 450, 306, 0), (Opening.manhole, -450, 0, 1))

  var plan = sample.neighborhood()
  plan.plots[outfall].pipe = Pipe { size: 1, opening }
  plan.plots[outfall].height += raised_mm
  (depth_mm, spilled) = end_mm_and_spills(plan, [outfall])
  expect depth_mm == end_mm and spilled.size == spills
}

test "the sample's two manholes near the corner spill" {
  manholes = [square_at(14, 10), square_at(17, 8)]
  expect end_mm_and_spills(sample.neighborhood(), manholes).1 == Set.of(manholes)
}

const light_hour = Storm.of([15; 12], 5)

// A building, and a sunken street that runs down from it to a dip on its last square.
fn build_street(edit plan: Layout, building: [Square], street: [Square]) {
  for roof in building { plan.plots[roof].cover = :roof }
  for at, square in street {
    plan.plots[square].cover = :paving
    plan.plots[square].height -= if at == street.size - 1 { 400 } else { 100 }
  }
}

fn street_running_south(shift: Int) -> Layout {
  var plan = Layout.empty()
  build_street(
    edit plan,
    block((10, 2 + shift), (17, 4 + shift)),
    block((10, 5 + shift), (10, 11 + shift)),
  )
  plan
}

fn street_running_east(shift: Int) -> Layout {
  var plan = Layout.empty()
  for square, edit plot in plan.plots { plot.height = 1450 - 50 * grid.column_of(square) }
  build_street(
    edit plan,
    block((2 + shift, 3), (4 + shift, 10)),
    block((5 + shift, 3), (11 + shift, 3)),
  )
  plan
}

test "a drain keeps a street's water out of the dip below it, in any row" {
  shift = each(-1, 0, 1)
  var plan = street_running_south(shift)
  lay(edit plan, 9, [(10, 10 + shift), (10, 14)])
  add_drains(edit plan, [square_at(10, 10 + shift)])

  // That's the dip's own rain.
  expect finished(started(plan, light_hour)).your_floods.peaks[square_at(10, 11 + shift)].depth_mm()
    == 15
}

test "a tank keeps a street's water out of the dip below it, in any row or column" {
  shift = each(-1, 0, 1)
  (plan, tank, dip) = each(
    (street_running_south(shift), square_at(10, 10 + shift), square_at(10, 11 + shift)),
    (street_running_east(shift), square_at(10 + shift, 3), square_at(11 + shift, 3)),
  )

  study = finished(started(plan, light_hour, [tank]))
  expect study.your_floods.peaks[dip].depth_mm() == 15
  expect study.yours.water.liters.stores[tank] == 11_225
}

fn with_buildings(buildings: [List<Square>]) -> Layout {
  var plan = Layout.empty()
  for roof in buildings.join([]) { plan.plots[roof].cover = :roof }
  plan
}

test "a dip floods alike below either end of a building whose whole side ties for lowest" {
  peaks_mm = [square_at(8, 7), square_at(15, 7)].map(dip => {
    var plan = with_buildings([block((8, 2), (15, 5))])
    plan.plots[dip].height -= 400
    finished(started(plan)).your_floods.peaks[dip].depth_mm()
  })

  expect (peaks_mm[0] - 359).abs() <= 10 and peaks_mm[0] == peaks_mm[1]
}

test "two tanks that tie beside a building each get half of its water" {
  tanks = [square_at(8, 6), square_at(15, 6)]
  study = finished(started(with_buildings([block((8, 2), (15, 5))]), light_hour, tanks))
  for tank in tanks { expect study.yours.water.liters.stores[tank] == 6_375 }
}

test "two tanks that tie beside a partly dyed building each get half of its dye" {
  tanks = [square_at(8, 6), square_at(15, 6)]
  plan = with_buildings([block((8, 2), (15, 5))])
  study = finished(started(plan, light_hour, tanks, dyed: [square_at(each(8, 9), 2)]))
  for tank in tanks {
    expect (study.yours.dye.ml.stores[tank] - 187_500).abs() <= 1000
  }
}

test "a full garden between two buildings takes as much from each" {
  plan = with_buildings([block((7, 2), (10, 5)), block((12, 2), (15, 5))])
  (west, east) = (square_at(6, 2), square_at(16, 2))
  var study = started(plan, Storm.of([15; 24], 5), tanks: [west, east])
  study.set_fix(square_at(11, 5), :garden)
  stores = finished(study).yours.water.liters.stores
  expect stores[west] > 5_000 and stores[west] == stores[east]
}

test "two buildings beside one tank each have half of its room in a downpour" {
  plan = with_buildings([block((2, 2), (10, 5)), block((12, 2), (20, 5))])
  tanks = [square_at(11, 5), square_at(1, 2), square_at(21, 2)]
  liters = finished(started(plan, Storm.of([300], 5), tanks)).yours.water.liters
  expect tanks.map(tank => liters.stores[tank]) == [15_000, 10_731, 10_558]
  expect liters.discharged == 128_174
}

test "a pipe that doesn't reach the creek only drains a dip into a tank on lower ground" {
  (dip, tank) = (square_at(4, 5), square_at(10, 5))
  (lowered_mm, peak_mm) = each((450, 0), (350, 360))
  var plan = with_buildings([block((4, 2), (7, 4))])
  plan.plots[dip].height -= 400
  plan.plots[tank].height -= lowered_mm
  lay(edit plan, 9, [(4, 5), (10, 5)])
  add_drains(edit plan, [dip])
  expect finished(started(plan, tanks: [tank])).your_floods.peaks[dip].depth_mm() == peak_mm
}

test "rewinding keeps the fixes and the dye, and dries everything" {
  var study = started()
  study.set_dye(square_at(1, 0), true)
  study.advance(300)
  study.set_fix(low_corner, :tank)
  again = study.rewound()
  expect again.tick == 0 and again.yours.water.liters.stored() == 0
  expect again.fixes() == study.fixes() and again.dyed == study.dyed
}

test "dye marks the rain that falls while it's on, in both neighborhoods" {
  roof = square_at(1, 0)

  // This is 5 liters a tick.
  var study = started(design: Storm.of([240], 5))
  study.advance(10)
  study.set_dye(roof, true)
  expect study.yours.dye.ml.stored() == 0
  study.advance(20)
  study.set_dye(roof, false)
  study.advance(10)
  expect study.yours.dye.released_ml == 100_000 and study.untouched.dye == study.yours.dye
}

test "only roofs take dye, and only once" {
  roof = square_at(1, 0)
  var study = started(dyed: [roof, low_corner, roof])
  study.set_dye(roof, true)
  study.set_dye(low_corner, true)
  expect study.dyed == [roof]
}

type Ticks = Int where 0 <= it <= 12
type Action = wait(Ticks) | fix(Square, Fix?) | dye(Square, Bool) | resize(Square, PipeSize)

fn Study.act(edit self, action: Action) {
  match action {
    :wait(ticks) => @advance(ticks)
    :fix(square, fix) => @set_fix(square, fix)
    :dye(square, is_dyed) => @set_dye(square, is_dyed)
    :resize(square, size) => if @layout().plots[square].pipe is not none {
      @resize_pipe(square, size)
    }
  }
}

fn expect_in_bounds(run: Run) {
  (liters, ml) = (run.water.liters, run.dye.ml)
  expect run.water.rained == liters.stored() + liters.soaked + liters.discharged

  for square in 0..square_count {
    expect liters.stores[square] <= run.model.fixes.capacity_at(square)
    expect liters.pipes[square] <= run.model.layout.plots[square].pipe_volume()
    expect ml.surface[square] <= liters.surface[square] * 1000
    expect ml.pipes[square] <= liters.pipes[square] * 1000
    expect ml.backlogs[square] <= liters.backlogs[square] * 1000
    expect ml.stores[square] <= liters.stores[square] * 1000
    expect liters.backlogs[square] == 0 or run.water.room_in_pipe(square) == 0
    expect liters.pipes[square] + liters.backlogs[square] <= 720
  }
}

// The last tick's moves keep to the sizes that the pipes had in that tick.
fn expect_pipes_kept_pace(run: Run) {
  var piped_in = List.filled(square_count, 0), piped_out = List.filled(square_count, 0)
  for move in run.water.moves {
    if move.to is :pipe(square) { piped_in[square] += move.liters }
    if move.from is :pipe(square) { piped_out[square] += move.liters }
  }

  for square, plot in run.model.layout.plots {
    expect max(piped_in[square], piped_out[square]) <= plot.pipe_volume()
  }
}

test "on any layout, dye changes no water, and fixes don't touch the untouched" (
  layout: Layout,
  rate: Rate,
  actions: List<Action>,
) {
  set_time_limit(480s)
  var study = started(layout, Storm.of([300, rate], 1))
  study.advance(15)
  expect_pipes_kept_pace(study.yours)
  var undyed = copy study
  for square in 0..square_count by 2 { study.set_dye(square, true) }
  var unfixed = copy study
  for action in actions {
    study.act(action)
    if action is not :dye(_, _) { undyed.act(action) }
    if action is not :fix(_, _) { unfixed.act(action) }
    expect_in_bounds(study.yours)
    if action is :wait(1..=12) { expect_pipes_kept_pace(study.yours) }
  }

  expect study.yours.water == undyed.yours.water and study.yours.turns == undyed.yours.turns
  expect study.untouched == unfixed.yours
}

test "nothing overfills in the heaviest rain, with a fix on every square" {
  layout = sample.neighborhood()
  roofs = layout.buildings().join([])
  var study = started(layout, Storm.of([300; 24], 5), dyed: roofs)
  for square, plot in layout.plots {
    study.set_fix(
      square,
      if plot.cover is :roof { :barrel } else if square % 2 == 0 { :tank } else { :garden },
    )
  }

  while not study.is_over() {
    study.advance(50)
    expect_in_bounds(study.yours)
    expect_pipes_kept_pace(study.yours)
  }
}

test "narrowing a full pipe and widening it again leaves the water and the dye as they were" {
  var study = scenes.receding()
  before = copy study
  study.resize_pipe(low_corner, 1)
  for run in [study.yours, study.untouched] {
    expect run.water.liters.backlogs[low_corner] == 150 and run.dye.ml.backlogs[low_corner] > 0
  }

  study.resize_pipe(low_corner, 5)
  study.step()
  var unchanged = before
  unchanged.step()
  expect study == unchanged
}

// A loop of relief pipes at the height of a short, heavy storm, with every roof dyed.
fn overloaded() -> Study {
  var plan = with_detour(4)
  lay(edit plan, 3, [(18, 5), (22, 5), (22, 14)])
  var study = started(plan, Storm.of([300, 300], 2), [square_at(17, 11)], plan.buildings().join([]))
  study.advance(50)
  study
}

test "full pipes can be resized at any time, and a rewind forgets when" (
  resizes: List<(u8, PipeSize, Ticks)>,
) {
  set_time_limit(120s)
  var study = overloaded(), plan = copy study.layout()
  piped = routes.Routes.new(plan).pipes
  for (choice, size, ticks) in resizes {
    square = piped[choice % piped.size]
    lay(edit plan, size, [(grid.column_of(square), grid.row_of(square))])
    before = copy study
    study.resize_pipe(square, size)
    expect study.tick == before.tick and study.your_floods == before.your_floods
    expect study.yours.water.liters.surface == before.yours.water.liters.surface
    expect study.untouched.model == Model.new(plan)
    for run in [study.yours, study.untouched] { expect_in_bounds(run) }

    study.advance(ticks)
    if study.tick == before.tick { continue }
    for run in [study.yours, study.untouched] {
      expect_in_bounds(run)
      expect_pipes_kept_pace(run)
    }
  }

  expect study.rewound() == Study.new(plan, study.fixes(), study.storm, study.dyed)
}
