// One neighborhood going through a storm.
import ./dye { Dye }
import ./fixes { Fix }
import ./grid { Square, square_count }
import ./model { Model }
import ./pools { Place }
import ./water { Water }

pub type Run { pub readonly model: Model, pub readonly water: Water, pub readonly dye: Dye }

pub fn Run.new(model: Model) -> Run { Run { model, water: model.dry_water(), dye: Dye.new() } }

pub fn Run.step(edit self, rain_liters: Size, tick: Size, dyed: [Square]) {
  claim @water.rained == old @water.rained + rain_liters * square_count
  claim @dye.released_ml == old @dye.released_ml + dyed.size * rain_liters * dye.ml_per_liter

  @model.step(edit @water, rain_liters, tick)
  for roof in dyed { @dye.release(roof, rain_liters) }

  @dye.follow(@water.moves)
}

pub fn Run.set_fix(edit self, square: Square, fix: Fix?) {
  claim @water.rained == old @water.rained

  already_followed = @water.moves.size
  @model.set_fix(edit @water, square, fix)
  @dye.follow(@water.moves[already_followed..])
}

pub fn Run.dye_per_mille(self, place: Place) -> Size {
  dye.per_mille(@dye.ml.at(place), @water.liters.at(place))
}

// Whether water came up from the pipes onto this square in the last tick.
pub fn Run.is_spilling(self, square: Square) -> Bool {
  @water.moves.any(move => move.from is :pipe(_) and move.to == :surface(square))
}

// Dye never changes the flow: two runs that differ only in their dye, and in which roofs are dyed,
// still do after a tick, and after a fix is added or removed.
pub fn dye_is_passive_in_a_tick(
  take a: Run,
  take b: Run,
  dyed_a: [Square],
  dyed_b: [Square],
  rain_liters: Size,
  tick: Size,
) -> ProofOnly<Bool> {
  proved require flows_alike(a, b)
  claim result

  var first = a, second = b
  first.step(rain_liters, tick, dyed_a)
  second.step(rain_liters, tick, dyed_b)
  proof_only(flows_alike(first, second))
}

pub fn dye_is_passive_in_a_fix(
  take a: Run,
  take b: Run,
  square: Square,
  fix: Fix?,
) -> ProofOnly<Bool> {
  proved require flows_alike(a, b)
  claim result

  var first = a, second = b
  first.set_fix(square, fix)
  second.set_fix(square, fix)
  proof_only(flows_alike(first, second))
}

pub spec fn flows_alike(a: Run, b: Run) -> Bool {
  identical(a.model, b.model) and identical(a.water, b.water)
}
