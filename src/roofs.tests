import ./fixes { Fix }
import ./grid { square_at, square_count }

// A building of two squares, and the ground beside it in the order that ties go by.
const house = [square_at(5, 5), square_at(6, 5)]
const beside = [(5, 4), (5, 6), (4, 5), (6, 4), (7, 5), (6, 6)].map(((x, y)) => square_at(x, y))

type Steps = Int where 0 <= it <= 2
type Few = Int where 0 <= it <= 40

// `standing` is the water on the square, which its garden or tank is about to take.
data Spot { steps_up: Steps, fix: Fix?, room: Few, standing: Few }

test "a building's water fills the gardens and tanks beside it from the lowest up" (
  spots: [Spot; 6],
  tenth: Few,
) {
  var plan = Layout.empty(), built = Fixes {}, water = Water.new([0; square_count])
  water.rain(16_000)
  for roof in house {
    plan.plots[roof].cover = :roof
    water.move(:surface(roof), :soil, 16_000 - 10 * tenth)
  }

  for at, spot in spots {
    square = beside[at]
    plan.plots[square].height = spot.steps_up
    if spot.fix is some(fix) and fix is not :barrel {
      built.on[square] = fix
      water.move(:surface(square), :store(square), fix.liters - spot.room)
    }

    water.move(:surface(square), :soil, water.liters.surface[square] - spot.standing)
  }

  shed(edit water, downspouts(plan, built), built)

  // Each liter in turn goes to the lowest that has room, or else to the lowest of them.
  var expected = spots.map(spot => Int(spot.standing))
  for _ in 0..house.size * tenth {
    best = [0, 1, 2, 3, 4, 5].find_min_by(at => {
      has_fix = built.on[beside[at]] is not none
      has_room = has_fix and expected[at] < spots[at].room
      (not has_room, not has_fix, spots[at].steps_up)
    })

    expected[best else panic("there are six")] += 1
  }

  expect beside.map(square => Int(water.liters.surface[square])) == expected
}
