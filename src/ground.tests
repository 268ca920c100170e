import ./fixes { Fix, Fixes }
import ./layout { Pipe, Plot }
import ./model { Model }
import ./plans { Patch }
import ./turns { Turns }

// The ground is drawn on a small patch, and the rest of the map is roof.
const by_creek = Patch { columns: 4, rows: 4 }
const patch_squares = 4 * 4

type Steps = Int where 0 <= it <= 3
type Liters = Int where 0 <= it <= 400

// With few heights and depths, the water often has a choice of equally good ways.
data Spot { cover: Cover, steps_up: Steps, has_puddle: Bool, liters: Liters }
data Terrain { spots: [Spot; patch_squares], step_mm: u8, puddle_liters: u16 }

// Where the patch's first spot goes, and which way its rows run from there.
data Placing { left: Steps, top: Steps, is_mirrored: Bool, is_turned: Bool }

fn Placing.squares(self) -> List<Square> {
  Placing { left, top, is_mirrored, is_turned } = self
  Patch { ..by_creek, left, top, is_mirrored, is_turned }.squares()
}

fn laid_out(terrain: Terrain, squares: [Square]) -> Layout {
  var plan = Layout { plots: [Plot { cover: :roof }; square_count] }
  for index, spot in terrain.spots {
    plan.plots[squares[index]] = Plot { cover: spot.cover, height: spot.steps_up * terrain.step_mm }
  }

  plan
}

fn wetted(plan: Layout, terrain: Terrain, squares: [Square]) -> Water {
  var water = Model.new(plan).dry_water(), kept = List.filled(square_count, 0)
  for index, spot in terrain.spots {
    if spot.cover is :roof { continue }
    kept[squares[index]] = spot.liters
      + if spot.has_puddle { Int(terrain.puddle_liters) } else { 0 }
  }

  water.rain(70_000)
  for square, liters in kept { water.move(:surface(square), :soil, 70_000 - liters) }
  water
}

// The water on each of the patch's spots after it has run for a while.
fn after_running(terrain: Terrain, squares: [Square]) -> List<Size> {
  plan = laid_out(terrain, squares)
  var water = wetted(plan, terrain, squares)
  for _ in 0..8 { run_downhill(edit water, plan) }
  squares.map(square => water.liters.surface[square])
}

test "water runs alike, to the liter, wherever the ground is put and whichever way it faces" (
  terrain: Terrain,
  one: Placing,
  another: Placing,
) {
  expect after_running(terrain, one.squares()) == after_running(terrain, another.squares())
}

test "water runs into the creek alike from any column, and in a mirror image" (
  terrain: Terrain,
  left: Steps,
  is_mirrored: Bool,
) {
  moved = Patch { ..by_creek, left, is_mirrored }
  expect after_running(terrain, by_creek.squares()) == after_running(terrain, moved.squares())
}

table Intake | fix: Fix? | liters_per_tick: Int {
  drain      | none      | 75
  garden     | :garden   | 150
  tank       | :tank     | 150
}

test "no water runs past a drain, a garden or a tank that could take more" (
  terrain: Terrain,
  placing: Placing,
  intakes: [Intake?; patch_squares],
) {
  squares = placing.squares()
  var plan = laid_out(terrain, squares), built = Fixes {}, rates = List.filled(square_count, 0)
  for index, square in squares {
    intake = intakes[index] else continue
    if plan.is_roof(square) { continue }
    if intake is :drain { plan.plots[square].pipe = Pipe { size: 9, opening: :drain } }
    built.on[square] = intake.fix
    rates[square] = intake.liters_per_tick
  }

  // No garden or tank can fill up in this time, but a pipe can.
  model = Model.new(plan, built)
  var water = wetted(plan, terrain, squares), turns = Turns.new()
  for tick in 0..8 {
    model.step(edit water, edit turns, 0, tick)
    for square in squares {
      if plan.plots[square].has(:drain) and water.room_in_pipe(square) == 0 { continue }
      leaving = water.moves.filter(move => move.from == :surface(square))
      taken = leaving.sum(move => if move.to is :pipe(_) | :store(_) { move.liters } else { 0 })
      expect taken == rates[square] or not leaving.any(move => move.to is :surface(_))
    }
  }
}

test "water only comes to rest once it's level, apart from odd liters" (terrain: Terrain) {
  squares = by_creek.squares()
  plan = laid_out(terrain, squares)
  var water = wetted(plan, terrain, squares)
  for _ in 0..300 {
    water.rain(0)
    run_downhill(edit water, plan)
    if water.moves.is_empty() { break }
  }

  if not water.moves.is_empty() { return }

  // A square can have four streams, and the one beside it four more.
  for from in squares {
    if loose_liters(plan.plots[from].cover, water.liters.surface[from]) < 4 { continue }
    for to in grid.neighbors(from) {
      expect plan.is_roof(to) or level(plan, water, from) - level(plan, water, to) < 8
    }
  }
}
