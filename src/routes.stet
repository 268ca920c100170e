// Which way the pipes run. That follows from the layout alone, so only a resize changes it in a
// run.
import ./grid { Square, square_count }
import ./layout { Layout, drain_liters_per_second }

pub data Routes {
  // Every pipe, from the ends of the lines outward.
  pipes: List<Square> = [],
  // For each square, the pipes beside it that its own runs into.
  ways: List<List<Square>> = List.filled(square_count, []),
}

// How hard a pipe's way to the creek is. `overload` is the liters a second by which its tightest
// place is too small when every drain is running, and is below 0 if there's room to spare.
data Rank { overload: Int, length: Size }

Rank is Ordered

const free_outfall = Rank { overload: Int.min_value(), length: 0 }

type Ranks = [Rank?; square_count]
type Loads = [Size; square_count]

// Pipes that touch are joined. They run the shortest way to the creek, and have any longer ones for
// their overflow. Those that don't reach it run to their lowest square, and back up from there.
pub fn Routes.new(layout: Layout) -> Routes {
  var piped = List<Square>()
  for square, plot in layout.plots {
    if plot.pipe is not none { piped.push(square) }
  }

  var routes = Routes {}
  routes.trace_upstream(layout, piped.filter(square => grid.is_by_creek(square)))
  routes.add_relief(routes.without_relief_drains(layout))
  for square in piped.sorted_by(each => layout.plots[each].height) {
    if not routes.pipes.has(square) { routes.trace_upstream(layout, [square]) }
  }

  routes
}

fn Routes.trace_upstream(edit self, layout: Layout, ends: [Square]) {
  var tier = copy ends
  while not tier.is_empty() {
    @pipes.extend(tier)
    var next_tier = List<Square>()
    for square in tier {
      for feeder in joined_to(layout, square) {
        if @pipes.has(feeder) { continue }
        @ways[feeder].push(square)
        next_tier.push_unique(feeder)
      }
    }

    tier = next_tier
  }
}

// A relief pipe runs just as it would with no drains on it. If they counted, even a dry one could
// make it seem overloaded, and turn it against the main's overflow.
fn Routes.without_relief_drains(self, layout: Layout) -> Layout {
  loads = @loads(layout)
  mains = @rank_mains(layout, loads)
  var relief = Set<Square>()
  for fork in @pipes {
    if (mains[fork]?.overload else 0) <= 0 or grid.is_by_creek(fork) { continue }
    trunk = spread(fork, square => copy @ways[square])
    for start in joined_to(layout, fork) {
      if trunk.has(start) { continue }
      side = spread(start, square => joined_to(layout, square).filter(next => not trunk.has(next)))
      if is_one_drained_pipe(layout, loads, side) and @relieves(layout, loads, mains, side, fork) {
        relief.add_all(side)
      }
    }
  }

  sealed(layout, relief)
}

// Whether these pipes have a drain, but none on a branch that ends, and don't take their drains'
// water to the creek in two places.
fn is_one_drained_pipe(layout: Layout, loads: Loads, side: Set<Square>) -> Bool {
  outfalls = side.keys().filter(square => grid.is_by_creek(square) and loads[square] > 0).sorted()
  if outfalls.size > 1 and outfalls[outfalls.size - 1] - outfalls[0] >= outfalls.size {
    return false
  }

  var branches = Set<Square>()
  loop {
    ends = side.filter(square => {
      not branches.has(square)
        and not grid.is_by_creek(square)
        and joined_to(layout, square).count(next => not branches.has(next)) < 2
    })

    if ends.is_empty() { return side.any(square => layout.plots[square].has(:drain)) }
    if ends.any(square => layout.plots[square].has(:drain)) { return false }
    branches.add_all(ends)
  }
}

// The pipes at the side of a main relieve it if it's overloaded even without their drains, and has
// no other relief. Any of their own water that it took needs another way, which is wide enough.
fn Routes.relieves(
  self,
  layout: Layout,
  loads: Loads,
  mains: Ranks,
  side: Set<Square>,
  fork: Square,
) -> Bool {
  plain = sealed(layout, side)
  others = @rank_mains(plain, @loads(plain))
  rank = others[fork] else return false
  excess = rank.overload
  if excess <= 0 or @has_way(layout, mains, fork, width: excess, overload: -excess) { return false }

  // Two lines that are joined at their tops could each be the other's relief, so the harder has it.
  if @is_top(others, fork) and side.any(square => mains[square] is some(own) and own >= rank) {
    return false
  }

  has_outfall = side.any(square => grid.is_by_creek(square))
  easier = if has_outfall { free_outfall.overload } else { excess - 1 }
  side.all(square => {
    carried = min(loads[square], layout.plots[square].pipe_capacity())
    carried == 0
      or @ways[square].all(next => side.has(next))
      or @has_way(layout, others, square, width: carried, overload: easier)
  })
}

fn sealed(take layout: Layout, squares: Set<Square>) -> Layout {
  var plain = layout
  for square in squares {
    if edit plain.plots[square].pipe is some(pipe) { pipe.opening = :sealed }
  }

  plain
}

// Settles the pipes that water reaches, hardest way first. Each runs into every pipe beside it that
// can still get to the creek without passing a settled one. So no way leads back, or into a dead
// end, and a main keeps its shortest way, whose pipes all rank below it. Pipes that tie are settled
// together, so that neither east nor west is favored.
fn Routes.add_relief(edit self, layout: Layout) {
  loads = @loads(layout)
  mains = @without_turned_lines(layout, loads, @rank_mains(layout, loads))
  var is_settled = [false; square_count]
  var ranks = @rank_open(layout, mains, is_settled)
  var reached =
    @pipes.filter(square => mains[square] is not none or layout.plots[square].has(:drain))
  loop {
    // An outfall empties into the creek, so it needs no way, and stays open to every other pipe.
    reached.retain(square => not is_settled[square] and not grid.is_by_creek(square))
    hardest = reached.filter_map(square => ranks[square]).max() else return
    settling = reached.filter(square => ranks[square] == hardest)
    for square in settling { is_settled[square] = true }
    ranks = @rank_open(layout, mains, is_settled)
    for square in settling {
      @ways[square] = grid.neighbors(square).filter(next => ranks[next] is not none)
      for next in @ways[square] { reached.push_unique(next) }
    }
  }
}

// The liters a second that each pipe would be given if every drain's water took its shortest way.
fn Routes.loads(self, layout: Layout) -> Loads {
  var loads: Loads = [0; square_count]
  for _, square in reverse @pipes {
    if layout.plots[square].has(:drain) { loads[square] += drain_liters_per_second }
    carried = min(loads[square], layout.plots[square].pipe_capacity())
    for next in @ways[square] { loads[next] += carried.ceil_div(@ways[square].size) }
  }

  loads
}

// The mains are the pipes that have a load. Other squares get no rank.
fn Routes.rank_mains(self, layout: Layout, loads: Loads) -> Ranks {
  var mains: Ranks = [none; square_count]
  for square in @pipes {
    if loads[square] == 0 { continue }
    var rank = Rank { overload: loads[square] - layout.plots[square].pipe_capacity(), length: 0 }
    if @ways[square].filter_map(next => mains[next]).max() is some(onward) {
      rank = Rank { overload: max(rank.overload, onward.overload), length: onward.length + 1 }
    }

    mains[square] = rank
  }

  mains
}

// A relief pipe that's part of a larger network can still be a main, running into the very pipe
// that it should relieve. So from its top down, such a line stops being one, and may run the other
// way.
fn Routes.without_turned_lines(self, layout: Layout, loads: Loads, take ranked: Ranks) -> Ranks {
  var mains = ranked
  loop {
    turning = @pipes.filter(square => @should_turn(layout, loads, mains, square))
    if turning.is_empty() { return mains }
    for square in turning { mains[square] = none }
  }
}

// The top of a line turns if it runs into a pipe that's overloaded even without it, and that has no
// other relief. Its other way has to be wide enough for its water, and the easier even with that.
fn Routes.should_turn(self, layout: Layout, loads: Loads, mains: Ranks, square: Square) -> Bool {
  if mains[square] is none or not @is_top(mains, square) { return false }
  carried = min(loads[square], layout.plots[square].pipe_capacity())
  @ways[square].any(next => {
    rank = mains[next] else return false
    excess = rank.overload - carried
    excess > 0
      and @has_way(layout, mains, square, width: carried, overload: excess - carried)
      and not @has_way(layout, mains, next, width: excess, overload: -excess)
  })
}

// Whether no main runs into this pipe.
fn Routes.is_top(self, mains: Ranks, square: Square) -> Bool {
  not grid.neighbors(square).any(from => mains[from] is not none and @ways[from].has(square))
}

// Whether pipes of at least `width` liters a second lead from this one to the creek, or to a main
// with no more than this overload.
fn Routes.has_way(
  self,
  layout: Layout,
  mains: Ranks,
  from: Square,
  width: Int,
  overload: Int,
) -> Bool {
  too_narrow = layout.plots.map(plot => plot.pipe_capacity() < width)
  ranks = @rank_open(layout, mains, too_narrow)
  grid.neighbors(from).any(next => ranks[next] is some(rank) and rank.overload <= overload)
}

// A main keeps its rank, and any other pipe is ranked by the easiest main or outfall that it leads
// to. A pipe that's closed, or that closed ones cut off, gets none.
fn Routes.rank_open(self, layout: Layout, mains: Ranks, is_closed: [Bool]) -> Ranks {
  var queue = Heap<(Rank, Square)>()
  for square in @pipes {
    seed = mains[square] else if grid.is_by_creek(square) { free_outfall } else { none }
    if seed is some(rank) { queue.push((rank, square), (a, b) => a < b) }
  }

  var ranks: Ranks = [none; square_count]
  while queue.pop((a, b) => a < b) is some((rank, square)) {
    if is_closed[square] or ranks[square] is not none { continue }
    ranks[square] = rank
    for next in joined_to(layout, square) {
      if mains[next] is none and ranks[next] is none {
        queue.push((Rank { ..rank, length: rank.length + 1 }, next), (a, b) => a < b)
      }
    }
  }

  ranks
}

fn joined_to(layout: Layout, square: Square) -> List<Square> {
  grid.neighbors(square).filter(next => layout.plots[next].pipe is not none)
}

// The start, and all that can be got to from there by such steps.
fn spread(start: Square, steps: fn(Square) -> List<Square>) -> Set<Square> {
  var found = Set.of([start]), waiting: List<Square> = [start]
  while waiting.pop() is some(square) {
    for next in steps(square) {
      if found.has(next) { continue }
      found.add(next)
      waiting.push(next)
    }
  }

  found
}
