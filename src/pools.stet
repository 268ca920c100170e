// An amount for each place that water can be. The water is counted in one of these, and the dye in
// another.
import ./grid { Square, square_count }

pub type Place =
  | surface(Square)  // on the roof or the ground
  | pipe(Square)
  | backlog(Square)  // waiting to go back into a pipe that was made too small for it
  | store(Square)    // in a barrel, a garden or a tank
  | soil
  | creek

pub data Pools {
  surface: [Size; square_count] = [0; square_count],
  pipes: [Size; square_count] = [0; square_count],
  backlogs: [Size; square_count] = [0; square_count],
  stores: [Size; square_count] = [0; square_count],
  soaked: Size = 0,
  discharged: Size = 0,
}

pub fn Pools.at(self, place: Place) -> Size {
  match place {
    :surface(square) => @surface[square]
    :pipe(square) => @pipes[square]
    :backlog(square) => @backlogs[square]
    :store(square) => @stores[square]
    :soil => @soaked
    :creek => @discharged
  }
}

// All that's still in the neighborhood.
pub fn Pools.stored(self) -> Int {
  claim result + @soaked + @discharged == @total()

  @surface.sum() + @pipes.sum() + @backlogs.sum() + @stores.sum()
}

pub spec fn Pools.total(self) -> Int {
  @surface.sum() + @pipes.sum() + @backlogs.sum() + @stores.sum() + @soaked + @discharged
}

// Every place has what it had, except perhaps this square's pipe and its backlog.
pub spec fn Pools.differs_only_under(self, square: Square, before: Pools) -> Bool {
  every place: Place {
    place == :pipe(square) or place == :backlog(square) or @at(place) == before.at(place)
  }
}

pub fn Pools.set(edit self, place: Place, amount: Size) {
  claim @total() == (old self).total() - (old self).at(place) + amount
  claim every other: Place {
    @at(other) == if other == place { amount } else { (old self).at(other) }
  }

  match place {
    :surface(square) => @surface[square] = amount
    :pipe(square) => @pipes[square] = amount
    :backlog(square) => @backlogs[square] = amount
    :store(square) => @stores[square] = amount
    :soil => @soaked = amount
    :creek => @discharged = amount
  }
}
