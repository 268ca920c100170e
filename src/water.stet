// Where every liter is. Water only arrives by `rain` and only goes anywhere by `move`, so the rules
// here hold whatever the rest of the model asks for.
import ./grid { Square, square_count }
import ./pools { Place, Pools }

// `out_of` is how much there was at `from` just before.
pub data Move { from: Place, to: Place, liters: Size, out_of: Size } where 0 < liters <= out_of

pub spec fn liters_into(moves: [Move], place: Place) -> Int {
  claim result >= 0

  moves.sum(move => if move.to == place { move.liters } else { 0 })
}

pub spec fn liters_out_of(moves: [Move], place: Place) -> Int {
  claim result >= 0

  moves.sum(move => if move.from == place { move.liters } else { 0 })
}

pub spec fn held_after(start: Pools, moves: [Move], place: Place) -> Int {
  start.at(place) + liters_into(moves, place) - liters_out_of(moves, place)
}

pub type Water {
  pub readonly liters: Pools = Pools {},
  pub readonly rained: Size = 0,
  // The liters that each square's pipe holds when it's full.
  pub readonly pipe_volumes: [Size; square_count],
  // The moves since the latest rain, in order, for the dye to follow.
  pub readonly moves: List<Move> = [],
  // Where the water was before those moves. Only claims read it, but a ProofOnly field would take
  // `==` away from the tests.
  pub readonly start: Pools = Pools {},
}
  // Rainfall equals water stored, soaked away and discharged, to the liter.
  claim @rained == @liters.total()
  // No pipe is ever more than full.
  claim every square in 0..square_count { @liters.pipes[square] <= @pipe_volumes[square] }
  // The moves are a true record, so a claim about them is a claim about the water.
  claim every place: Place { @liters.at(place) == held_after(@start, @moves, place) }
  claim every at, move in @moves {
    move.from != move.to and move.out_of == held_after(@start, @moves[..at], move.from)
  }

pub fn Water.new(pipe_volumes: [Size; square_count]) -> Water { Water { pipe_volumes } }

// No pipe has passed on more in this tick than it held when the tick began.
pub spec fn Water.pipes_keep_pace(self) -> Bool {
  every square: Square { liters_out_of(@moves, :pipe(square)) <= @start.pipes[square] }
}

pub spec fn Water.entered_no_pipe_since(self, before: Water) -> Bool {
  every square: Square {
    liters_into(@moves, :pipe(square)) == liters_into(before.moves, :pipe(square))
  }
}

pub spec fn Water.left_no_pipe_since(self, before: Water) -> Bool {
  every square: Square {
    liters_out_of(@moves, :pipe(square)) == liters_out_of(before.moves, :pipe(square))
  }
}

pub fn Water.room_in_pipe(self, square: Square) -> Size {
  @pipe_volumes[square] - @liters.pipes[square]
}

// Begins a tick by dropping the same rain, which may be none, on every square.
pub fn Water.rain(edit self, liters_each: Size) {
  claim @rained == old @rained + liters_each * square_count
  claim every square in 0..square_count {
    @liters.surface[square] == (old @liters).surface[square] + liters_each
  }

  claim @moves.is_empty()
  claim every place: Place {
    @start.at(place) == (old @liters).at(place) + if place is :surface(_) { liters_each } else { 0 }
  }

  @moves.clear()
  for square in 0..square_count {
    invariant @rained == old @rained + liters_each * square and @rained == @liters.total()

    @liters.surface[square] += liters_each
    @rained += liters_each
  }

  @start = @liters
}

// Moves as much of `wanted` as is there and will fit.
pub fn Water.move(edit self, from: Place, to: Place, wanted: Size) {
  require from != to

  spec available = min(wanted, (old @liters).at(from))
  spec accepted = if to is :pipe(square) {
    min(available, (old self).room_in_pipe(square))
  } else {
    available
  }

  // What a full pipe can't accept stays where it was, and no other place changes.
  claim @liters.at(to) == (old @liters).at(to) + accepted
  claim @liters.at(from) == (old @liters).at(from) - accepted
  claim every other: Place {
    other == from or other == to or @liters.at(other) == (old @liters).at(other)
  }

  claim @rained == old @rained
  claim every place: Place {
    liters_into(@moves, place)
      == liters_into(old @moves, place) + if place == to { accepted } else { 0 }
  }

  claim every place: Place {
    liters_out_of(@moves, place)
      == liters_out_of(old @moves, place) + if place == from { accepted } else { 0 }
  }

  out_of = @liters.at(from)
  var liters = min(wanted, out_of)
  if to is :pipe(square) { liters = min(liters, @room_in_pipe(square)) }
  if liters == 0 { return }

  @liters.set(from, out_of - liters)
  @liters.set(to, @liters.at(to) + liters)
  @moves.push(Move { from, to, liters, out_of })
}

pub fn Water.move_all(edit self, from: Place, to: Place) { @move(from, to, @liters.at(from)) }

// The pipe keeps as much of its water and its backlog as now fits, and the rest is its backlog.
pub fn Water.resize_pipe(edit self, square: Square, volume: Size) {
  spec present = (old @liters).pipes[square] + (old @liters).backlogs[square]
  claim @liters.pipes[square] == min(present, volume)
  claim @liters.backlogs[square] == max(present - volume, 0)
  claim @liters.differs_only_under(square, old @liters)
  claim every each: Square {
    @pipe_volumes[each] == if each == square { volume } else { (old @pipe_volumes)[each] }
  }

  claim @rained == old @rained
  claim identical(@start, old @start) and (old @moves).is_prefix_of(@moves)

  @move(:pipe(square), :backlog(square), max(@liters.pipes[square] - volume, 0))
  @pipe_volumes[square] = volume
  @move_all(:backlog(square), :pipe(square))
}
