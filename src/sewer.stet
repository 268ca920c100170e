// The pipes, in the order that their water has to be moved.
import ./grid { Square, square_count }
import ./ground
import ./layout { Layout }
import ./routes { Routes }

// One square's pipe, and the pipes of one tier that run into it.
pub data Junction { square: Square, feeders: List<Square> }

// From a feeder to a junction that it runs into.
pub data Link { from: Square, to: Square }

pub type Sewer {
  pub readonly outfalls: List<Square>,
  // For each square, the pipes that its own runs into.
  pub readonly ways: List<List<Square>>,
  // For each square, the pipes whose shortest way runs into it.
  pub readonly regular_feeders: List<List<Square>> = List.filled(square_count, []),
  // A pipe's tier is how far it is from the end of its line, by the longest of its ways.
  pub readonly tier_of: [Size?; square_count] = [none; square_count],
  // For each tier, the junctions that the tier after it runs into.
  pub readonly junctions_by_tier: List<List<Junction>> = [],
  // Whether any drain's water can get to each pipe, even as overflow.
  pub readonly is_fed_by_drain: [Bool; square_count] = [false; square_count],
}
  // So each pipe can finish emptying before it begins to fill.
  claim are_in_order(@junctions_by_tier, @tier_of)
  claim every outfall in @outfalls { outfall / 24 == 14 }

spec fn are_in_order(junctions_by_tier: [List<Junction>], tier_of: [Size?; square_count]) -> Bool {
  every tier, junctions in junctions_by_tier {
    every junction in junctions { is_at(junction, tier, tier_of) }
  }
}

// A junction is in this tier or an earlier one, and its feeders are all beside it and in the next.
spec fn is_at(junction: Junction, tier: Int, tier_of: [Size?; square_count]) -> Bool {
  (tier_of[junction.square] is some(own) and own <= tier) and every feeder in junction.feeders {
    (tier_of[feeder] is some(further) and further == tier + 1)
      and ground.share_a_side(feeder, junction.square)
  }
}

pub fn Sewer.new(layout: Layout) -> Sewer {
  routes = Routes.new(layout)
  outfalls = routes.pipes.filter(square => grid.is_by_creek(square))
  var sewer = Sewer { outfalls, ways: routes.ways }
  sewer.find_tiers(routes.pipes)
  sewer.find_shortest_ways()
  sewer.find_fed_pipes(layout)
  sewer
}

// A pipe gets its tier as soon as all of those that it runs into have theirs.
fn Sewer.find_tiers(edit self, pipes: [Square]) {
  proved require @junctions_by_tier.is_empty() and every tier in @tier_of { tier is none }

  for square in pipes {
    if @ways[square].is_empty() { @tier_of[square] = 0 }
  }

  loop {
    invariant every square: Square { (@tier_of[square] else 0) <= @junctions_by_tier.size }

    ready = pipes.filter(square => {
      @tier_of[square] is none and @ways[square].all(to => @tier_of[to] is not none)
    })

    if ready.is_empty() { return }
    junctions = @junctions_fed_by(ready, pipes)
    spec before = @tier_of
    for at, square in ready {
      invariant every each: Square {
        @tier_of[each]
          == if ready[..at].has(each) { some(@junctions_by_tier.size + 1) } else { before[each] }
      }

      @tier_of[square] = @junctions_by_tier.size + 1
    }

    @junctions_by_tier.push(junctions)
  }
}

fn Sewer.junctions_fed_by(self, ready: [Square], pipes: [Square]) -> List<Junction> {
  claim every junction in result {
    @tier_of[junction.square] is not none and every feeder in junction.feeders {
      ready.has(feeder) and ground.share_a_side(feeder, junction.square)
    }
  }

  var junctions = List<Junction>()
  for square in pipes {
    if @tier_of[square] is none or not ready.any(from => @ways[from].has(square)) { continue }
    feeders = grid.neighbors(square).filter(from => ready.has(from) and @ways[from].has(square))
    junctions.push(Junction { square, feeders })
  }

  junctions
}

fn Sewer.find_shortest_ways(edit self) {
  var distances = [0; square_count]
  for junctions in @junctions_by_tier {
    for junction in junctions {
      for from in junction.feeders {
        shortest = @ways[from].map(to => distances[to]).min() else panic("a feeder has a way")
        distances[from] = shortest + 1
        if distances[junction.square] == shortest { @regular_feeders[junction.square].push(from) }
      }
    }
  }
}

fn Sewer.find_fed_pipes(edit self, layout: Layout) {
  for square, plot in layout.plots { @is_fed_by_drain[square] = plot.has(:drain) }
  for _, junctions in reverse @junctions_by_tier {
    for junction in junctions {
      if junction.feeders.any(from => @is_fed_by_drain[from]) {
        @is_fed_by_drain[junction.square] = true
      }
    }
  }
}

pub fn Sewer.is_shortest(self, link: Link) -> Bool { @regular_feeders[link.to].has(link.from) }

// A sewer's tiers never change, so water that only goes to earlier ones can't go round in a
// circle. Resizing a pipe makes a new sewer.
pub spec fn Sewer.runs_down(self, from: Square, to: Square) -> Bool {
  @tier_of[from] is some(upper) and @tier_of[to] is some(lower) and lower < upper
}

spec fn Sewer.feeds(self, from: Square, to: Square) -> Bool {
  any junctions in @junctions_by_tier {
    any junction in junctions { junction.square == to and junction.feeders.has(from) }
  }
}

// Water can get from one pipe to the other by any of their ways, in at most so many steps.
pub spec fn Sewer.leads(self, from: Square, to: Square, steps: Int) -> Bool {
  if steps <= 0 { return from == to }
  from == to or any last: Square { @feeds(last, to) and @leads(from, last, steps - 1) }
}
