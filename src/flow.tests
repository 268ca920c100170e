import ./grid { square_at }
import ./layout { Opening, Pipe, PipeSize, Plot }
import ./model { Model }
import ./plans { Patch, add_drains, add_manholes, block, lay, mirror }
import ./pools { Place }

// The pipes are drawn on a small patch by the creek, so that they often fork and meet.
const patch = Patch { columns: 5, rows: 4 }
const patch_squares = 5 * 4

type Percent = Int where 0 <= it <= 100
type Steps = Int where 0 <= it <= 3

data Spot { pipe: Pipe?, filled: Percent, steps_up: Steps, tank_room: u8? }
type Spots = [Spot; patch_squares]

// Lays the patch out, fills its pipes and tanks, and lets the pipes flow for one tick.
fn after_flow(spots: Spots, is_mirrored: Bool) -> (Sewer, Water) {
  squares = Patch { ..patch, is_mirrored }.squares()
  var plan = Layout.empty(), tanks = Fixes {}
  for index, spot in spots {
    square = squares[index]

    // No two heights are the same, since a dead end has to choose between equally low squares.
    plan.plots[square] = Plot { height: patch_squares * spot.steps_up + index, pipe: spot.pipe }
    if spot.tank_room is not none { tanks.on[square] = :tank }
  }

  var water = Model.new(plan).dry_water()
  water.rain(16_000)
  for index, spot in spots {
    square = squares[index]
    water.move(:surface(square), :pipe(square), water.pipe_volumes[square] * spot.filled / 100)
    if spot.tank_room is some(room) { water.move(:surface(square), :store(square), 15_000 - room) }
    water.move_all(:surface(square), :soil)
  }

  water.rain(0)
  sewer = Sewer.new(plan)
  run_pipes(edit water, sewer, plan, tanks)
  (sewer, water)
}

fn places_on(square: Square) -> [Place; 3] { [:pipe(square), :store(square), :surface(square)] }

test "pipes that are laid the other way round do the same with their water" (spots: Spots) {
  (_, water) = after_flow(spots, false)
  (_, mirrored) = after_flow(spots, true)
  for square in patch.squares() {
    opposites = places_on(mirror(square))
    for at, place in places_on(square) {
      // An odd liter has to go to one side, and that can happen on each square along the way.
      expect (water.liters.at(place) - mirrored.liters.at(opposites[at])).abs() <= patch_squares
    }
  }
}

test "no water waits or spills while a pipe that it runs into has room" (spots: Spots) {
  (sewer, water) = after_flow(spots, false)
  for junction in sewer.junctions_by_tier.join([]) {
    if water.room_in_pipe(junction.square) == 0 { continue }
    for feeder in junction.feeders {
      passed_on = water.moves.filter(move => move.from == :pipe(feeder) and move.to is :pipe(_))
      expect passed_on.sum(move => move.liters) == water.start.pipes[feeder]
    }
  }
}

// Keeps every drain taking all that it can, and the street empty over every manhole and on the
// `dry` squares. Returns the last tick's water.
fn after_downpour(plan: Layout, ticks: Size, dry: [Square] = []) -> Water {
  sewer = Sewer.new(plan)
  var water = Model.new(plan).dry_water()
  for _ in 0..ticks {
    water.rain(75)
    for square, plot in plan.plots {
      if plot.has(:manhole) or dry.has(square) { water.move_all(:surface(square), :soil) }
    }

    run_pipes(edit water, sewer, plan, Fixes {})
    take_in_drains(edit water, plan)
  }

  water
}

fn piped_to_creek(water: Water) -> Int {
  water.moves.sum(move => if move.to is :creek { move.liters } else { 0 })
}

type LegSize = Int where 1 <= it <= 4
type Column = Int where 0 <= it < 7

// Five drains feed a wide pipe from west to east, and these legs run from that to the creek.
fn comb(legs: [LegSize?; 7], entry: Column, gap: Int) -> Layout {
  var plan = Layout.empty()
  lay(edit plan, 7, [(gap * entry, 5), (gap * entry, 9)])
  add_drains(edit plan, block((gap * entry, 5), (gap * entry, 9)))
  lay(edit plan, 7, [(0, 10), (gap * 6, 10)])
  for at, leg in legs {
    if leg is some(size) { lay(edit plan, size, [(gap * at, 11), (gap * at, 14)]) }
  }

  plan
}

test "any number of pipes to the creek carry as much as one of their summed size" (
  legs: [LegSize?; 7],
  entry: Column,
  are_side_by_side: Bool,
) {
  water = after_downpour(comb(legs, entry, if are_side_by_side { 1 } else { 2 }), 200)

  // The wide pipe carries 120 L/s, and sizes 1 to 4 carry 10 to 40.
  expect piped_to_creek(water) == 3 * min(legs.sum(size => 10 * (size else 0)), 120)
}

test "manholes only spill what no pipe to the creek has room for" (
  legs: [LegSize?; 7],
  entry: Column,
) {
  var plan = comb(legs, entry, 2)

  // Each leg is wide as far as its manhole, so it takes more than it can pass on.
  for at, leg in legs {
    if leg is none { continue }
    lay(edit plan, 7, [(2 * at, 11), (2 * at, 12)])
    add_manholes(edit plan, [square_at(2 * at, 12)])
  }

  water = after_downpour(plan, 200)
  expect piped_to_creek(water) == 3 * min(legs.sum(size => 10 * (size else 0)), 120)
}

type Offset = Int where 0 <= it <= 3
type Row = Int where 9 <= it <= 14

// A main runs down column 10 from its drains, and has a narrow stretch.
data Main { more_drains: Offset, narrow_from: Row, more_narrow: Offset, narrow_size: LegSize }

// A relief pipe leaves it from row 8, and winds down the four columns beside it. It ends at the
// creek, or else goes back into the main on the row above that.
data Relief { size: PipeSize, bends: [Offset; 5], rejoins: Bool, is_to_west: Bool }

fn Main.laid_out(self) -> Layout {
  var plan = Layout.empty()
  lay(edit plan, 7, [(10, 4), (10, 14)])
  lay(edit plan, @narrow_size, [(10, @narrow_from), (10, min(@narrow_from + @more_narrow, 14))])
  add_drains(edit plan, block((10, 4), (10, 4 + @more_drains)))
  plan
}

fn Relief.squares(self) -> List<Square> {
  var squares = List<Square>(), from = 0
  for at, to in @bends[..] + [if @rejoins { 0 } else { @bends[4] }] {
    for offset in min(from, to)..=max(from, to) {
      squares.push(square_at(if @is_to_west { 9 - offset } else { 11 + offset }, 8 + at))
    }

    from = to
  }

  if not @rejoins {
    squares.push(square_at(if @is_to_west { 9 - from } else { 11 + from }, 14))
  }

  squares
}

test "dry drains take nothing from what a relief pipe carries, wherever on it they are" (
  main: Main,
  relief: Relief,
  drains: [u8; 3],
) {
  var plan = main.laid_out()
  squares = relief.squares()
  for square in squares { plan.plots[square].pipe = Pipe { size: relief.size } }
  without_drains = piped_to_creek(after_downpour(plan, 100))
  add_drains(edit plan, drains.map(choice => squares[choice % squares.size]))
  expect piped_to_creek(after_downpour(plan, 100, dry: squares)) >= without_drains
}
