// Violet dye. It's told where the water went, and has no way to change that.
import ./grid { Square }
import ./pools { Place, Pools }
import ./water { Move, Water, held_after, liters_into, liters_out_of }

// Dyed water is counted in milliliters, so that rounding doesn't strand a weak trace of it.
pub const ml_per_liter = 1000

pub type Dye { pub readonly ml: Pools = Pools {}, pub readonly released_ml: Size = 0 }
  // All of the dyed water is somewhere.
  claim @released_ml == @ml.total()

pub fn Dye.new() -> Dye { Dye {} }

// Marks the rain that has just fallen on this roof.
pub fn Dye.release(edit self, roof: Square, liters: Size) {
  claim @released_ml == old @released_ml + liters * ml_per_liter
  claim every place: Place {
    @ml.at(place) == (old @ml).at(place) + if place == :surface(roof) { 1000 * liters } else { 0 }
  }

  @ml.surface[roof] += liters * ml_per_liter
  @released_ml += liters * ml_per_liter
}

// Goes with the water's moves, from the one at `first` on.
pub fn Dye.follow(edit self, water: Water, first: Size) {
  proved require first <= water.moves.size
  proved require every place: Place {
    @ml.at(place) <= 1000 * held_after(water.start, water.moves[..first], place)
  }

  claim @released_ml == old @released_ml
  claim every place: Place { @ml.at(place) <= 1000 * water.liters.at(place) }

  // Dye only comes and goes with water.
  claim every place: Place {
    -1000 * liters_out_of(water.moves[first..], place)
      <= @ml.at(place) - (old @ml).at(place)
      <= 1000 * liters_into(water.moves[first..], place)
  }

  for at in first..water.moves.size {
    invariant every place: Place {
      @ml.at(place) <= 1000 * held_after(water.start, water.moves[..at], place)
    }

    // The last claim above holds for the moves so far, since each carries at most its own liters.
    invariant every place: Place {
      -1000 * liters_out_of(water.moves[first..at], place)
        <= @ml.at(place) - (old @ml).at(place)
        <= 1000 * liters_into(water.moves[first..at], place)
    }

    @go_with(water.moves[at])
  }
}

// Each place's water is well mixed, so a move takes the same fraction of the dye as of the water.
fn Dye.go_with(edit self, move: Move) {
  proved require move.from != move.to and @ml.at(move.from) <= 1000 * move.out_of

  spec share = (old @ml).at(move.from) * move.liters / move.out_of
  claim @ml.at(move.from) == (old @ml).at(move.from) - share
  claim @ml.at(move.to) == (old @ml).at(move.to) + share
  claim every other: Place {
    other == move.from or other == move.to or @ml.at(other) == (old @ml).at(other)
  }

  // Rounding leaves neither the water that goes nor the water that stays more than all dyed.
  claim 0 <= share <= 1000 * move.liters and @ml.at(move.from) <= 1000 * (move.out_of - move.liters)
  claim @released_ml == old @released_ml

  present = @ml.at(move.from)
  if present == 0 { return }
  carried = present * move.liters / move.out_of
  @ml.set(move.from, present - carried)
  @ml.set(move.to, @ml.at(move.to) + carried)
}

// How many parts in a thousand of some water are dyed.
pub fn per_mille(dyed_ml: Size, liters: Size) -> Size {
  if liters == 0 { 0 } else { dyed_ml * 1000 / (liters * ml_per_liter) }
}

test "a move takes its share of the dye, and the last one takes the rest" {
  var water = Water.new([30; grid.square_count]), dye = Dye.new()
  water.rain(3)
  dye.release(0, 1)
  water.move(:surface(0), :pipe(0), 1)
  dye.follow(water, 0)
  expect dye.ml.pipes[0] == 333 and dye.ml.surface[0] == 667
  water.move(:surface(0), :soil, 2)
  dye.follow(water, 1)
  expect dye.ml.soaked == 667 and dye.ml.surface[0] == 0
}
