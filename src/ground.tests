import ./fixes { Fix, Fixes }
import ./grid { columns, rows, square_at }
import ./layout { Pipe, Plot }
import ./model { Model }
import ./turns { Turns }

// The ground is drawn on a small patch, and the rest of the map is roof.
const patch_side = 4
const patch_squares = patch_side * patch_side

type Steps = Int where 0 <= it <= 3
type Liters = Int where 0 <= it <= 400

// With few heights and depths, the water often has a choice of equally good ways.
data Spot { cover: Cover, steps_up: Steps, has_puddle: Bool, liters: Liters }
data Patch { spots: [Spot; patch_squares], step_mm: u8, puddle_liters: u16 }

// Where the patch's first spot goes, and which way its rows run from there.
data Placing { left: Steps, top: Steps, is_mirrored: Bool, is_turned: Bool }

fn Placing.square(self, index: Size) -> Square {
  (along, across) = (index % patch_side, index / patch_side)
  (x, y) = if @is_turned { (across, along) } else { (along, across) }
  square_at(if @is_mirrored { columns - 1 - @left - x } else { @left + x }, @top + y)
}

fn laid_out(patch: Patch, squares: [Square]) -> Layout {
  var plan = Layout { plots: [Plot { cover: :roof }; square_count] }
  for index, spot in patch.spots {
    plan.plots[squares[index]] = Plot { cover: spot.cover, height: spot.steps_up * patch.step_mm }
  }

  plan
}

fn wetted(plan: Layout, patch: Patch, squares: [Square]) -> Water {
  var water = Model.new(plan).dry_water(), kept = List.filled(square_count, 0)
  for index, spot in patch.spots {
    if spot.cover is :roof { continue }
    kept[squares[index]] = spot.liters + if spot.has_puddle { Int(patch.puddle_liters) } else { 0 }
  }

  water.rain(70_000)
  for square, liters in kept { water.move(:surface(square), :soil, 70_000 - liters) }
  water
}

// The water on each of the patch's spots after it has run for a while.
fn after_running(patch: Patch, squares: [Square]) -> List<Size> {
  plan = laid_out(patch, squares)
  var water = wetted(plan, patch, squares)
  for _ in 0..8 { run_downhill(edit water, plan) }
  squares.map(square => water.liters.surface[square])
}

test "water runs alike, to the liter, wherever the ground is put and whichever way it faces" (
  patch: Patch,
  one: Placing,
  another: Placing,
) {
  expect after_running(patch, List.filled_by(patch_squares, index => one.square(index)))
    == after_running(patch, List.filled_by(patch_squares, index => another.square(index)))
}

test "water runs into the creek alike from any column, and in a mirror image" (
  patch: Patch,
  left: Steps,
  is_mirrored: Bool,
) {
  by_creek = block_by_creek(Placing { left: 0, top: 0, is_mirrored: false, is_turned: false })
  moved = block_by_creek(Placing { left, top: 0, is_mirrored, is_turned: false })
  expect after_running(patch, by_creek) == after_running(patch, moved)
}

fn block_by_creek(placing: Placing) -> List<Square> {
  List.filled_by(
    patch_squares,
    index => Square(placing.square(index) + (rows - patch_side) * columns),
  )
}

table Intake | fix: Fix? | liters_per_tick: Int {
  drain      | none      | 75
  garden     | :garden   | 150
  tank       | :tank     | 150
}

test "no water runs past a drain, a garden or a tank that could take more" (
  patch: Patch,
  placing: Placing,
  intakes: [Intake?; patch_squares],
) {
  squares = List.filled_by(patch_squares, index => placing.square(index))
  var plan = laid_out(patch, squares), built = Fixes {}, rates = List.filled(square_count, 0)
  for index, square in squares {
    intake = intakes[index] else continue
    if plan.is_roof(square) { continue }
    if intake is :drain { plan.plots[square].pipe = Pipe { size: 9, opening: :drain } }
    built.on[square] = intake.fix
    rates[square] = intake.liters_per_tick
  }

  // No garden or tank can fill up in this time, but a pipe can.
  model = Model.new(plan, built)
  var water = wetted(plan, patch, squares), turns = Turns.new()
  for tick in 0..8 {
    model.step(edit water, edit turns, 0, tick)
    for square in squares {
      if plan.plots[square].has(:drain) and water.room_in_pipe(square) == 0 { continue }
      leaving = water.moves.filter(move => move.from == :surface(square))
      taken = leaving.sum(move => if move.to is :pipe(_) | :store(_) { move.liters } else { 0 })
      expect taken == rates[square] or not leaving.any(move => move.to is :surface(_))
    }
  }
}

test "water only comes to rest once it's level, apart from odd liters" (patch: Patch) {
  squares = block_by_creek(Placing { left: 0, top: 0, is_mirrored: false, is_turned: false })
  plan = laid_out(patch, squares)
  var water = wetted(plan, patch, squares)
  for _ in 0..300 {
    water.rain(0)
    run_downhill(edit water, plan)
    if water.moves.is_empty() { break }
  }

  if not water.moves.is_empty() { return }

  // A square can have four streams, and the one beside it four more.
  for from in squares {
    if loose_liters(plan.plots[from].cover, water.liters.surface[from]) < 4 { continue }
    for to in grid.neighbors(from) {
      expect plan.is_roof(to) or level(plan, water, from) - level(plan, water, to) < 8
    }
  }
}
