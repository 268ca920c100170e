// One street with a line of pipe, and ways to rain on it and see where the water went.
import ./fixes { Fix }
import ./grid { Square, square_at }
import ./layout { Layout, PipeSize }
import ./model { Model }
import ./plans { add_drains, add_manholes, lay }
import ./pools { Place }
import ./turns { Turns }
import ./water { Water }

pub const upper_drain = square_at(5, 2)
pub const manhole = square_at(5, 6)
pub const lower_drain = square_at(5, 10)

// A paved slope with one line of large pipe, which has this size from just below its manhole on.
pub fn street(lower_size: PipeSize) -> Layout {
  var slope = Layout.empty()
  for edit plot in slope.plots { plot.cover = :paving }
  lay(edit slope, 9, [(5, 2), (5, 6)])
  lay(edit slope, lower_size, [(5, 7), (5, 14)])
  add_drains(edit slope, [upper_drain])
  add_manholes(edit slope, [manhole])
  slope
}

// Rains `liters_each` on every square in each of `wet_ticks`, and then waits.
pub fn after_rain(plan: Layout, liters_each: Size, wet_ticks: Size, dry_ticks: Size) -> Water {
  model = Model.new(plan)
  var water = model.dry_water(), turns = Turns.new()
  for tick in 0..wet_ticks + dry_ticks {
    model.step(edit water, edit turns, if tick < wet_ticks { liters_each } else { 0 }, tick)
  }

  water
}

// Adds one fix, and then steps through these ticks with the same rain in each.
pub fn with_fix(
  plan: Layout,
  square: Square,
  fix: Fix,
  liters_each: Size,
  ticks: Size,
) -> (Model, Water) {
  var model = Model.new(plan), water = model.dry_water(), turns = Turns.new()
  model.set_fix(edit water, square, fix)
  for tick in 0..ticks { model.step(edit water, edit turns, liters_each, tick) }
  (model, water)
}

// The liters that went straight from one place to the other in the last tick.
pub fn moved(water: Water, from: Place, to: Place) -> Int {
  water.moves.filter(move => move.from == from and move.to == to).sum(move => move.liters)
}

pub fn spilled(water: Water, onto: Square) -> Int {
  grid.neighbors(onto).sum(feeder => moved(water, :pipe(feeder), :surface(onto)))
}

pub fn pipe_discharge(water: Water) -> Int { moved(water, :pipe(square_at(5, 14)), :creek) }

// This is enough to keep every drain taking its 75 liters a tick.
pub fn in_a_downpour(plan: Layout) -> Water { after_rain(plan, 60, 200, 0) }
