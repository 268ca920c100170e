import ./layout { Pipe, Plot }
import ./model { Model }
import ./plans { Patch, mirror }
import ./pools { Place }

// The pipes are drawn on a small patch by the creek, so that they often fork and meet.
const patch = Patch { columns: 5, rows: 4 }
const patch_squares = 5 * 4

type Percent = Int where 0 <= it <= 100
type Steps = Int where 0 <= it <= 3

data Spot { pipe: Pipe?, filled: Percent, steps_up: Steps, tank_room: u8? }
type Spots = [Spot; patch_squares]

// Lays the patch out, fills its pipes and tanks, and lets the pipes flow for one tick.
fn after_flow(spots: Spots, is_mirrored: Bool) -> (Sewer, Water) {
  squares = Patch { ..patch, is_mirrored }.squares()
  var plan = Layout.empty(), tanks = Fixes {}
  for index, spot in spots {
    square = squares[index]

    // No two heights are the same, since a dead end has to choose between equally low squares.
    plan.plots[square] = Plot { height: patch_squares * spot.steps_up + index, pipe: spot.pipe }
    if spot.tank_room is not none { tanks.on[square] = :tank }
  }

  var water = Model.new(plan).dry_water()
  water.rain(16_000)
  for index, spot in spots {
    square = squares[index]
    water.move(:surface(square), :pipe(square), water.pipe_volumes[square] * spot.filled / 100)
    if spot.tank_room is some(room) { water.move(:surface(square), :store(square), 15_000 - room) }
    water.move_all(:surface(square), :soil)
  }

  water.rain(0)
  sewer = Sewer.new(plan)
  run_pipes(edit water, sewer, plan, tanks)
  (sewer, water)
}

fn places_on(square: Square) -> [Place; 3] { [:pipe(square), :store(square), :surface(square)] }

test "pipes that are laid the other way round do the same with their water" (spots: Spots) {
  (_, water) = after_flow(spots, false)
  (_, mirrored) = after_flow(spots, true)
  for square in patch.squares() {
    opposites = places_on(mirror(square))
    for at, place in places_on(square) {
      // An odd liter has to go to one side, and that can happen on each square along the way.
      expect (water.liters.at(place) - mirrored.liters.at(opposites[at])).abs() <= patch_squares
    }
  }
}

test "no water waits or spills while a pipe that it runs into has room" (spots: Spots) {
  (sewer, water) = after_flow(spots, false)
  for junction in sewer.junctions_by_tier.join([]) {
    if water.room_in_pipe(junction.square) == 0 { continue }
    for feeder in junction.feeders {
      passed_on = water.moves.filter(move => move.from == :pipe(feeder) and move.to is :pipe(_))
      expect passed_on.sum(move => move.liters) == water.start.pipes[feeder]
    }
  }
}
