// Which way the pipes run. That follows from the layout alone, so only a resize changes it in a
// run.
part mains, relief

import ./grid { Square, square_count }
import ./layout { Layout, drain_liters_per_second }

pub data Routes {
  // Every pipe, from the ends of the lines outward.
  pipes: List<Square> = [],
  // For each square, the pipes beside it that its own runs into.
  ways: List<List<Square>> = List.filled(square_count, []),
}

// Pipes that touch are joined. They run the shortest way to the creek, and have any longer ones for
// their overflow. Those that don't reach it run to their lowest square, and back up from there.
pub fn Routes.new(layout: Layout) -> Routes {
  var piped = List<Square>()
  for square, plot in layout.plots {
    if plot.pipe is not none { piped.push(square) }
  }

  var shortest = Routes {}
  shortest.trace_upstream(layout, piped.filter(square => grid.is_by_creek(square)))
  var routes = with_overflow_ways(Mains.new(layout, shortest).without_relief_lines())
  for square in piped.sorted_by(each => layout.plots[each].height) {
    if not routes.pipes.has(square) { routes.trace_upstream(layout, [square]) }
  }

  routes
}

fn Routes.trace_upstream(edit self, layout: Layout, ends: [Square]) {
  var tier = copy ends
  while not tier.is_empty() {
    @pipes.extend(tier)
    var next_tier = List<Square>()
    for square in tier {
      for feeder in joined_to(layout, square) {
        if @pipes.has(feeder) { continue }
        @ways[feeder].push(square)
        next_tier.push_unique(feeder)
      }
    }

    tier = next_tier
  }
}

// Settles the pipes that water reaches, hardest way first. Each runs into every pipe beside it that
// can still get to the creek without passing a settled one. So no way leads back, or into a dead
// end, and a main keeps its shortest way, whose pipes all rank below it. Pipes that tie are settled
// together, so that neither east nor west is favored.
fn with_overflow_ways(mains: Mains) -> Routes {
  var routes = copy mains.shortest, is_settled = [false; square_count]
  var ranks = mains.rank_open(is_closed: square => is_settled[square])
  var reached = routes.pipes.filter(square => mains.has(square) or mains.is_draining[square])
  loop {
    // An outfall empties into the creek, so it needs no way, and stays open to every other pipe.
    reached.retain(square => not is_settled[square] and not grid.is_by_creek(square))
    hardest = reached.filter_map(square => ranks[square]).max() else return routes
    settling = reached.filter(square => ranks[square] == hardest)
    for square in settling { is_settled[square] = true }
    ranks = mains.rank_open(is_closed: square => is_settled[square])
    for square in settling {
      routes.ways[square] = grid.neighbors(square).filter(next => ranks[next] is not none)
      for next in routes.ways[square] { reached.push_unique(next) }
    }
  }
}

fn joined_to(layout: Layout, square: Square) -> List<Square> {
  var joined = grid.neighbors(square)
  joined.retain(next => layout.plots[next].pipe is not none)
  joined
}
