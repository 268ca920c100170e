// One neighborhood going through a storm.
import ./dye { Dye }
import ./fixes { Fix }
import ./grid { Square, square_count }
import ./layout { PipeSize, rated_liters_per_second }
import ./model { Model }
import ./pools { Place }
import ./turns { Turns }
import ./water { Water, liters_into, liters_out_of }

pub type Run {
  pub readonly model: Model,
  pub readonly water: Water,
  pub readonly turns: Turns,
  pub readonly dye: Dye,
}
  // No place has more dyed water than it has water.
  claim every place: Place { @dye.ml.at(place) <= 1000 * @water.liters.at(place) }
  // A pipe holds three seconds' flow for its size in the layout, and a square with none holds none.
  claim every square: Square {
    @water.pipe_volumes[square] == 3 * rated_liters_per_second(@model.layout.plots[square].pipe)
  }

pub spec fn has_no_repeats(squares: [Square]) -> Bool {
  every square: Square { squares.count_of(square) <= 1 }
}

spec fn dyed_rain(dyed: [Square], rain_liters: Int, place: Place) -> Int {
  if place is :surface(square) and dyed.has(square) { rain_liters } else { 0 }
}

pub fn Run.new(model: Model) -> Run {
  Run { model, water: model.dry_water(), turns: Turns.new(), dye: Dye.new() }
}

// A claim can't call `Model.step`, which edits the water, so it calls this.
fn after_tick(
  model: Model,
  take water: Water,
  take turns: Turns,
  rain_liters: Size,
  tick: Size,
) -> (Water, Turns) {
  var water_after = water, turns_after = turns
  model.step(edit water_after, edit turns_after, rain_liters, tick)
  (water_after, turns_after)
}

pub fn Run.step(edit self, rain_liters: Size, tick: Size, dyed: [Square]) {
  proved require has_no_repeats(dyed)

  claim @water.rained == old @water.rained + rain_liters * square_count
  claim @dye.released_ml == old @dye.released_ml + dyed.size * rain_liters * dye.ml_per_liter

  // Each dyed square gets its own rain's dye. All other dye comes and goes with the water's moves.
  claim every place: Place {
    -1000 * liters_out_of(@water.moves, place)
      <= @dye.ml.at(place) - (old @dye.ml).at(place) - 1000 * dyed_rain(dyed, rain_liters, place)
      <= 1000 * liters_into(@water.moves, place)
  }

  // In a tick's three seconds, no pipe takes in or passes on more than its size allows.
  claim every square: Square {
    max(liters_into(@water.moves, :pipe(square)), liters_out_of(@water.moves, :pipe(square)))
      <= 3 * rated_liters_per_second(@model.layout.plots[square].pipe)
  }

  // The water does what it would with no dye at all.
  claim identical((@water, @turns), after_tick(@model, old @water, old @turns, rain_liters, tick))

  @model.step(edit @water, edit @turns, rain_liters, tick)
  for at, roof in dyed {
    invariant every place: Place {
      @dye.ml.at(place)
        == (old @dye.ml).at(place) + 1000 * dyed_rain(dyed[..at], rain_liters, place)
    }

    @dye.release(roof, rain_liters)
  }

  @dye.follow(@water, 0)
}

pub fn Run.set_fix(edit self, square: Square, fix: Fix?) {
  claim @water.rained == old @water.rained and @dye.released_ml == old @dye.released_ml

  already_followed = @water.moves.size
  @model.set_fix(edit @water, square, fix)
  @dye.follow(@water, already_followed)
}

pub fn Run.resize_pipe(edit self, square: Square, size: PipeSize) {
  claim @model.layout.is_resized_from(old @model.layout, square, size)
  claim identical(@model.fixes, old @model.fixes)
  claim @water.rained == old @water.rained and @dye.released_ml == old @dye.released_ml
  claim @water.liters.differs_only_under(square, old @water.liters)

  already_followed = @water.moves.size
  @model.resize_pipe(edit @water, square, size)
  @dye.follow(@water, already_followed)
}

pub fn Run.dye_per_mille(self, place: Place) -> Size {
  dye.per_mille(@dye.ml.at(place), @water.liters.at(place))
}

// Whether water came up from the pipes onto this square in the last tick.
pub fn Run.is_spilling(self, square: Square) -> Bool {
  @water.moves.any(move => move.from is :pipe(_) and move.to == :surface(square))
}

// Dye never changes the flow: two runs that differ only in their dye, and in which roofs are dyed,
// still do after a tick, after a fix is added or removed, and after a pipe is resized.
pub fn dye_is_passive_in_a_tick(
  take a: Run,
  take b: Run,
  dyed_a: [Square],
  dyed_b: [Square],
  rain_liters: Size,
  tick: Size,
) -> ProofOnly<Bool> {
  proved require flows_alike(a, b) and has_no_repeats(dyed_a) and has_no_repeats(dyed_b)
  claim result

  var first = a, second = b
  first.step(rain_liters, tick, dyed_a)
  second.step(rain_liters, tick, dyed_b)
  proof_only(flows_alike(first, second))
}

pub fn dye_is_passive_in_a_fix(
  take a: Run,
  take b: Run,
  square: Square,
  fix: Fix?,
) -> ProofOnly<Bool> {
  proved require flows_alike(a, b)
  claim result

  var first = a, second = b
  first.set_fix(square, fix)
  second.set_fix(square, fix)
  proof_only(flows_alike(first, second))
}

pub fn dye_is_passive_in_a_resize(
  take a: Run,
  take b: Run,
  square: Square,
  size: PipeSize,
) -> ProofOnly<Bool> {
  proved require flows_alike(a, b)
  claim result

  var first = a, second = b
  first.resize_pipe(square, size)
  second.resize_pipe(square, size)
  proof_only(flows_alike(first, second))
}

pub spec fn flows_alike(a: Run, b: Run) -> Bool {
  identical(a.model, b.model) and identical(a.water, b.water) and identical(a.turns, b.turns)
}
