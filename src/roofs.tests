import ./fixes { Fix }
import ./grid { square_at, square_count }
import ./plans { Patch }

// A building of two squares, and the ground beside it.
const house = [square_at(5, 5), square_at(6, 5)]
const beside = [(5, 4), (5, 6), (4, 5), (6, 4), (7, 5), (6, 6)].map(((x, y)) => square_at(x, y))
const sides = [0, 1, 2, 3, 4, 5]

type Steps = Int where 0 <= it <= 2
type Few = Int where 0 <= it <= 40

// `standing` is the water on the square, which its garden or tank is about to take.
data Spot { steps_up: Steps, fix: Fix?, room: Few, standing: Few }

test "a building's water fills the gardens and tanks beside it from the lowest up" (
  spots: [Spot; 6],
  tenth: Few,
) {
  var plan = Layout.empty()
  var built = Fixes {}
  var water = Water.new([0; square_count])
  var turns = Turns.new()
  water.rain(16_000)
  for roof in house {
    plan.plots[roof].cover = :roof
    water.move(:surface(roof), :soil, 16_000 - 10 * tenth)
  }

  for at, spot in spots {
    square = beside[at]
    plan.plots[square].height = spot.steps_up
    if spot.fix is some(fix) and fix is not :barrel {
      built.on[square] = fix
      water.move(:surface(square), :store(square), fix.liters - spot.room)
    }

    water.move(:surface(square), :soil, water.liters.surface[square] - spot.standing)
  }

  shed(edit water, edit turns, downspouts(plan, built), built)

  // Each liter in turn goes to the lowest that has room, or else to the lowest of them. Of those
  // that tie, it goes to the one that has had least in the same way.
  var filled = [0; 6], overflowed = [0; 6]
  for _ in 0..house.size * tenth {
    order = sides.map(at => {
      has_fix = built.on[beside[at]] is not none
      has_room = has_fix and spots[at].standing + filled[at] < spots[at].room
      (
        not has_room,
        not has_fix,
        spots[at].steps_up,
        if has_room { filled[at] } else { overflowed[at] },
      )
    })

    best = order.find_min_by(key => key) else panic("there are six")
    if order[best].0 { overflowed[best] += 1 } else { filled[best] += 1 }
  }

  // Squares that tie may have each other's odd liters, but have just the right amount between them.
  errors = sides.map(at => {
    water.liters.surface[beside[at]] - spots[at].standing - filled[at] - overflowed[at]
  })

  kinds = sides.map(at => (spots[at].steps_up, built.on[beside[at]] is none))
  for at, error in errors {
    expect error.abs() <= 1
    expect sides.sum(other => if kinds[other] == kinds[at] { errors[other] } else { 0 }) == 0
  }
}

// Buildings and the ground between them are drawn on a patch, which has higher ground all round.
const patch = Patch { columns: 5, rows: 3, left: 5, top: 5 }
const patch_squares = 5 * 3

type Use = roof | ground | tank | nearly_full_tank
data Lot { use: Use, is_raised: Bool }
type Drizzle = Int where 0 <= it <= 7

// The liters that come down on each lot while this rain repeats. A nearly full tank has room for 2
// more in each tick, like a full garden.
fn received(lots: [Lot; patch_squares], rain: [Drizzle; 4], is_mirrored: Bool) -> List<Int> {
  squares = Patch { ..patch, is_mirrored }.squares()
  var plan = Layout { plots: [layout.Plot { height: 2 }; square_count] }, built = Fixes {}
  var water = Water.new([0; square_count]), turns = Turns.new()
  water.rain(15_000)
  for index, lot in lots {
    square = squares[index]
    plan.plots[square].height = if lot.is_raised { 1 } else { 0 }
    if lot.use is :roof { plan.plots[square].cover = :roof }
    if lot.use is :tank | :nearly_full_tank { built.on[square] = :tank }
    if lot.use is :nearly_full_tank { water.move(:surface(square), :store(square), 14_998) }
    water.move_all(:surface(square), :soil)
  }

  spouts = downspouts(plan, built)
  var totals = List.filled(patch_squares, 0)
  for tick in 0..200 {
    water.rain(rain[tick % rain.size])
    for square in squares {
      if not plan.is_roof(square) { water.move_all(:surface(square), :soil) }
    }

    shed(edit water, edit turns, spouts, built)
    for index, square in squares {
      if not plan.is_roof(square) { totals[index] += water.liters.surface[square] }
    }
  }

  totals
}

// A square can be an odd liter or two ahead for each building beside it, however long it rains.
test "buildings shed alike in a mirror image" (lots: [Lot; patch_squares], rain: [Drizzle; 4]) {
  opposites = received(lots, rain, true)
  for index, liters in received(lots, rain, false) { expect (liters - opposites[index]).abs() <= 8 }
}

test "squares that are alike get equal shares of a building's water, in any rain" (
  around: [Lot; patch_squares],
  rain: [Drizzle; 4],
) {
  // The building is a T, so the squares in its corners are each beside two of its roofs.
  (roofs, next_to_it) = ([2, 6, 7, 8], [1, 3, 5, 9, 11, 12, 13])
  var lots = around
  for index, edit lot in lots {
    if roofs.has(index) { lot.use = :roof } else if lot.use is :roof { lot.use = :ground }
  }

  totals = received(lots, rain, false)
  for first in next_to_it {
    for second in next_to_it {
      if lots[first] == lots[second] { expect (totals[first] - totals[second]).abs() <= 2 }
    }
  }
}
