// Which pipes would carry the drains' water to the creek by the shortest ways, and how overloaded
// they'd be. Those are the mains.
part of routes

// How hard a pipe's way to the creek is. `overload` is the liters a second by which its tightest
// place is too small when the drains are running, and is below 0 if there's room to spare.
data Rank { overload: Int, length: Size }

Rank is Ordered

const free_outfall = Rank { overload: Int.min_value(), length: 0 }

type Ranks = [Rank?; square_count]

type Mains {
  layout: read Layout,
  // The pipes that reach the creek, with only their shortest ways.
  shortest: read Routes,
  // The drains that are counted, each as taking all that it can.
  is_draining: [Bool; square_count],
  // The liters a second that each pipe is given.
  loads: [Size; square_count] = [0; square_count],
  // Only a main has a rank.
  ranks: Ranks = [none; square_count],
}

// This counts every drain.
fn Mains.new(layout: Layout, shortest: Routes) -> Mains {
  var is_draining = [false; square_count]
  for square in shortest.pipes { is_draining[square] = layout.plots[square].has(:drain) }
  Mains.counting(layout, shortest, is_draining)
}

fn Mains.without_drains_on(self, squares: Set<Square>) -> Mains {
  from self

  var is_draining = @is_draining
  for square in squares { is_draining[square] = false }
  Mains.counting(@layout, @shortest, is_draining)
}

fn Mains.counting(layout: Layout, shortest: Routes, is_draining: [Bool; square_count]) -> Mains {
  var mains = Mains { layout, shortest, is_draining }
  for _, square in reverse shortest.pipes { mains.pass_load_on(square) }
  for square in shortest.pipes {
    if mains.loads[square] > 0 { mains.ranks[square] = mains.rank_by_load(square) }
  }

  mains
}

// Every pipe upstream of this one has passed its own load on.
fn Mains.pass_load_on(edit self, square: Square) {
  if @is_draining[square] { @loads[square] += drain_liters_per_second }
  ways = @shortest.ways[square]
  for next in ways { @loads[next] += @carried_by(square).ceil_div(ways.size) }
}

// Every main downstream of this one has its rank.
fn Mains.rank_by_load(self, square: Square) -> Rank {
  overload = @loads[square] - @layout.plots[square].pipe_capacity()
  onward = @shortest.ways[square].filter_map(next => @ranks[next]).max()
    else return Rank { overload, length: 0 }

  Rank { overload: max(overload, onward.overload), length: onward.length + 1 }
}

fn Mains.has(self, square: Square) -> Bool { @ranks[square] is not none }

// As much of a pipe's load as it can carry, in liters a second.
fn Mains.carried_by(self, square: Square) -> Size {
  min(@loads[square], @layout.plots[square].pipe_capacity())
}

// A pipe that isn't a main isn't overloaded.
fn Mains.overload_at(self, square: Square) -> Int { @ranks[square]?.overload else 0 }

// Whether no main runs into this pipe.
fn Mains.is_top(self, square: Square) -> Bool {
  not grid.neighbors(square).any(from => @has(from) and @shortest.ways[from].has(square))
}

// Whether pipes of at least `width` liters a second lead from this one to the creek, or to a main
// with no more than this overload.
fn Mains.has_way(self, from: Square, width: Int, overload: Int) -> Bool {
  ranks = @rank_open(is_closed: square => @layout.plots[square].pipe_capacity() < width)
  grid.neighbors(from).any(next => ranks[next] is some(rank) and rank.overload <= overload)
}

// A main keeps its rank, and any other pipe is ranked by the easiest main or outfall that it leads
// to. A pipe that's closed, or that closed ones cut off, gets none.
fn Mains.rank_open(self, is_closed: fn(Square) -> Bool) -> Ranks {
  var queue = Heap<(Rank, Square)>()
  for square in @shortest.pipes {
    seed = @ranks[square] else if grid.is_by_creek(square) { free_outfall } else { none }
    if seed is some(rank) { queue.push((rank, square), (a, b) => a < b) }
  }

  var ranks: Ranks = [none; square_count]
  while queue.pop((a, b) => a < b) is some((rank, square)) {
    if is_closed(square) or ranks[square] is not none { continue }
    ranks[square] = rank
    for next in joined_to(@layout, square) {
      if not @has(next) and ranks[next] is none {
        queue.push((Rank { ..rank, length: rank.length + 1 }, next), (a, b) => a < b)
      }
    }
  }

  ranks
}
