// Which way the pipes run. That follows from the layout alone, so only a resize changes it in a
// run.
import ./grid { Square, square_count }
import ./layout { Layout, drain_liters_per_second }

pub data Routes {
  // Every pipe, from the ends of the lines outward.
  pipes: List<Square> = [],
  // For each square, the pipes beside it that its own runs into.
  ways: List<List<Square>> = List.filled(square_count, []),
}

// How hard a pipe's way to the creek is. `overload` is the liters a second by which its tightest
// place is too small when every drain is running, and is below 0 if there's room to spare.
data Rank { overload: Int, length: Size }

Rank is Ordered

const free_outfall = Rank { overload: Int.min_value(), length: 0 }

type Ranks = [Rank?; square_count]
type Loads = [Size; square_count]

// Pipes that touch are joined. They run the shortest way to the creek, and have any longer ones for
// their overflow. Those that don't reach it run to their lowest square, and back up from there.
pub fn Routes.new(layout: Layout) -> Routes {
  var piped = List<Square>()
  for square, plot in layout.plots {
    if plot.pipe is not none { piped.push(square) }
  }

  var routes = Routes {}
  routes.trace_upstream(layout, piped.filter(square => grid.is_by_creek(square)))
  routes.add_relief(layout)
  for square in piped.sorted_by(each => layout.plots[each].height) {
    if not routes.pipes.has(square) { routes.trace_upstream(layout, [square]) }
  }

  routes
}

fn Routes.trace_upstream(edit self, layout: Layout, ends: [Square]) {
  var tier = copy ends
  while not tier.is_empty() {
    @pipes.extend(tier)
    var next_tier = List<Square>()
    for square in tier {
      for feeder in joined_to(layout, square) {
        if @pipes.has(feeder) { continue }
        @ways[feeder].push(square)
        next_tier.push_unique(feeder)
      }
    }

    tier = next_tier
  }
}

// Settles the pipes that water reaches, hardest way first. Each runs into every pipe beside it that
// can still get to the creek without passing a settled one. So no way leads back, or into a dead
// end, and a main keeps its shortest way, whose pipes all rank below it. Pipes that tie are settled
// together, so that neither east nor west is favored.
fn Routes.add_relief(edit self, layout: Layout) {
  loads = @loads(layout)
  mains = @without_turned_lines(layout, loads, @rank_mains(layout, loads))
  var is_settled = [false; square_count]
  var ranks = @rank_open(layout, mains, is_settled)
  var reached =
    @pipes.filter(square => mains[square] is not none or layout.plots[square].has(:drain))
  loop {
    // An outfall empties into the creek, so it needs no way, and stays open to every other pipe.
    reached.retain(square => not is_settled[square] and not grid.is_by_creek(square))
    hardest = reached.filter_map(square => ranks[square]).max() else return
    settling = reached.filter(square => ranks[square] == hardest)
    for square in settling { is_settled[square] = true }
    ranks = @rank_open(layout, mains, is_settled)
    for square in settling {
      @ways[square] = grid.neighbors(square).filter(next => ranks[next] is not none)
      for next in @ways[square] { reached.push_unique(next) }
    }
  }
}

// The liters a second that each pipe would be given if every drain's water took its shortest way.
fn Routes.loads(self, layout: Layout) -> Loads {
  var loads: Loads = [0; square_count]
  for _, square in reverse @pipes {
    if layout.plots[square].has(:drain) { loads[square] += drain_liters_per_second }
    carried = min(loads[square], layout.plots[square].pipe_capacity())
    for next in @ways[square] { loads[next] += carried.ceil_div(@ways[square].size) }
  }

  loads
}

// The mains are the pipes that have a load. Other squares get no rank.
fn Routes.rank_mains(self, layout: Layout, loads: Loads) -> Ranks {
  var mains: Ranks = [none; square_count]
  for square in @pipes {
    if loads[square] == 0 { continue }
    var rank = Rank { overload: loads[square] - layout.plots[square].pipe_capacity(), length: 0 }
    if @ways[square].filter_map(next => mains[next]).max() is some(onward) {
      rank = Rank { overload: max(rank.overload, onward.overload), length: onward.length + 1 }
    }

    mains[square] = rank
  }

  mains
}

// A drain on a relief pipe would make that a main, running into the very pipe that it should
// relieve. So from its top down, such a line stops being a main, and is free to run the other way.
fn Routes.without_turned_lines(self, layout: Layout, loads: Loads, take ranked: Ranks) -> Ranks {
  var mains = ranked
  loop {
    turning = @pipes.filter(square => @should_turn(layout, loads, mains, square))
    if turning.is_empty() { return mains }
    for square in turning { mains[square] = none }
  }
}

// The top of a line turns if it runs into a pipe that's overloaded even without it, and that has no
// other relief. Its other way has to be wide enough for its water, and the easier even with that.
fn Routes.should_turn(self, layout: Layout, loads: Loads, mains: Ranks, square: Square) -> Bool {
  if mains[square] is none { return false }
  if grid.neighbors(square).any(from => mains[from] is not none and @ways[from].has(square)) {
    return false
  }

  carried = min(loads[square], layout.plots[square].pipe_capacity())
  @ways[square].any(next => {
    rank = mains[next] else return false
    excess = rank.overload - carried
    excess > 0
      and @has_way(layout, mains, square, width: carried, overload: excess - carried)
      and not @has_way(layout, mains, next, width: excess, overload: -excess)
  })
}

// Whether pipes of at least `width` liters a second lead from this one to the creek, or to a main
// with no more than this overload.
fn Routes.has_way(
  self,
  layout: Layout,
  mains: Ranks,
  from: Square,
  width: Int,
  overload: Int,
) -> Bool {
  too_narrow = layout.plots.map(plot => plot.pipe_capacity() < width)
  ranks = @rank_open(layout, mains, too_narrow)
  grid.neighbors(from).any(next => ranks[next] is some(rank) and rank.overload <= overload)
}

// A main keeps its rank, and any other pipe is ranked by the easiest main or outfall that it leads
// to. A pipe that's closed, or that closed ones cut off, gets none.
fn Routes.rank_open(self, layout: Layout, mains: Ranks, is_closed: [Bool]) -> Ranks {
  var queue = Heap<(Rank, Square)>()
  for square in @pipes {
    seed = mains[square] else if grid.is_by_creek(square) { free_outfall } else { none }
    if seed is some(rank) { queue.push((rank, square), (a, b) => a < b) }
  }

  var ranks: Ranks = [none; square_count]
  while queue.pop((a, b) => a < b) is some((rank, square)) {
    if is_closed[square] or ranks[square] is not none { continue }
    ranks[square] = rank
    for next in joined_to(layout, square) {
      if mains[next] is none and ranks[next] is none {
        queue.push((Rank { ..rank, length: rank.length + 1 }, next), (a, b) => a < b)
      }
    }
  }

  ranks
}

fn joined_to(layout: Layout, square: Square) -> List<Square> {
  grid.neighbors(square).filter(next => layout.plots[next].pipe is not none)
}
