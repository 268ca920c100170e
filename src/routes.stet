// Which way the pipes run. That follows from the layout alone, so it never changes during a run.
import ./grid { Square, square_count }
import ./layout { Layout }

pub data Routes {
  // Every pipe, each after the ones on its shortest way.
  pipes: List<Square> = [],
  // For each square, the pipes beside it that its own runs into.
  ways: List<List<Square>> = List.filled(square_count, []),
}

// Pipes that touch are joined, and run the shortest way to the creek. Any that don't reach it run
// to their lowest square, and back up from there.
pub fn Routes.new(layout: Layout) -> Routes {
  var piped = List<Square>()
  for square, plot in layout.plots {
    if plot.pipe is not none { piped.push(square) }
  }

  var routes = Routes {}
  routes.trace_upstream(layout, piped.filter(square => grid.is_by_creek(square)))
  for square in piped.sorted_by(each => layout.plots[each].height) {
    if not routes.pipes.has(square) { routes.trace_upstream(layout, [square]) }
  }

  routes
}

fn Routes.trace_upstream(edit self, layout: Layout, ends: [Square]) {
  var tier = copy ends
  while not tier.is_empty() {
    @pipes.extend(tier)
    var next_tier = List<Square>()
    for square in tier {
      for feeder in joined_to(layout, square) {
        if @pipes.has(feeder) { continue }
        @ways[feeder].push(square)
        next_tier.push_unique(feeder)
      }
    }

    tier = next_tier
  }
}

fn joined_to(layout: Layout, square: Square) -> List<Square> {
  grid.neighbors(square).filter(next => layout.plots[next].pipe is not none)
}
