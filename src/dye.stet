// Violet dye. It's told where the water went, and has no way to change that.
import ./grid { Square }
import ./pools { Pools }
import ./water { Move }

// Dyed water is counted in milliliters, so that rounding doesn't strand a weak trace of it.
pub const ml_per_liter = 1000

pub type Dye { pub readonly ml: Pools = Pools {}, pub readonly released_ml: Size = 0 }
  // All of the dyed water is somewhere.
  claim @released_ml == @ml.total()

pub fn Dye.new() -> Dye { Dye {} }

// Marks the rain that has just fallen on this roof.
pub fn Dye.release(edit self, roof: Square, liters: Size) {
  claim @released_ml == old @released_ml + liters * ml_per_liter

  @ml.surface[roof] += liters * ml_per_liter
  @released_ml += liters * ml_per_liter
}

// Each place's water is well mixed, so a move takes the same fraction of the dye as of the water.
pub fn Dye.follow(edit self, moves: [Move]) {
  claim @released_ml == old @released_ml

  for move in moves {
    present = @ml.at(move.from)
    if present == 0 { continue }
    carried = present * move.liters / move.out_of
    @ml.set(move.from, present - carried)
    @ml.set(move.to, @ml.at(move.to) + carried)
  }
}

// How many parts in a thousand of some water are dyed.
pub fn per_mille(dyed_ml: Size, liters: Size) -> Size {
  if liters == 0 { 0 } else { dyed_ml * 1000 / (liters * ml_per_liter) }
}

test "a move takes its share of the dye, and the last one takes the rest" {
  var dye = Dye.new()
  dye.release(0, 1)
  dye.follow([Move { from: :surface(0), to: :pipe(0), liters: 1, out_of: 3 }])
  expect dye.ml.pipes[0] == 333 and dye.ml.surface[0] == 667
  dye.follow([Move { from: :surface(0), to: :soil, liters: 2, out_of: 2 }])
  expect dye.ml.soaked == 667 and dye.ml.surface[0] == 0
}
