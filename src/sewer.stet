// The pipes: which way they run, what they carry, and where they back up.
import ./fixes { Fixes }
import ./grid { Square, square_count }
import ./ground
import ./layout { Layout }
import ./water { Water, liters_into, liters_out_of }

const drain_liters_per_second = 25

// One square's pipe, and the pipes beside it that run into it.
data Junction { square: Square, feeders: List<Square> }

pub type Sewer {
  outfalls: List<Square>,
  // The junctions, grouped by how far they are from the end of their line, nearest first.
  tiers: List<List<Junction>> = [],
  distances: [Size?; square_count] = [none; square_count],
  // The level of the highest drain at or upstream of each pipe. Its water can't rise above that.
  heads: [Size; square_count] = [0; square_count],
}
  // So `flow` has finished emptying each pipe before it begins to fill it.
  claim are_in_order(@tiers, @distances)

spec fn are_in_order(tiers: [List<Junction>], distances: [Size?; square_count]) -> Bool {
  every distance, tier in tiers {
    every junction in tier { is_at(junction, distance, distances) }
  }
}

// A junction's feeders are all one square further from the end of the line than it is.
spec fn is_at(junction: Junction, distance: Int, distances: [Size?; square_count]) -> Bool {
  (distances[junction.square] is some(own) and own == distance)
    and every feeder in junction.feeders {
      distances[feeder] is some(further) and further == distance + 1
    }
}

// Pipes that touch are joined, and run the shortest way to the creek. Any that don't reach it run
// to their lowest square, and back up from there.
pub fn Sewer.new(layout: Layout) -> Sewer {
  var piped = List<Square>()
  for square, plot in layout.plots {
    if plot.pipe is not none { piped.push(square) }
  }

  outfalls = piped.filter(square => grid.is_by_creek(square))
  var sewer = Sewer { outfalls }
  sewer.trace_upstream(layout, outfalls)
  for square in piped.sorted_by(each => layout.plots[each].height) {
    if sewer.distances[square] is none { sewer.trace_upstream(layout, [square]) }
  }

  sewer.find_heads(layout)
  sewer
}

fn Sewer.trace_upstream(edit self, layout: Layout, ends: [Square]) {
  proved require every end in ends { @distances[end] is none }

  var tier = copy ends, distance = 0
  for end in ends { @distances[end] = 0 }

  while not tier.is_empty() {
    invariant every square in tier { @distances[square] is some(own) and own == distance }

    if @tiers.size == distance { @tiers.push([]) }
    var next_tier = List<Square>()
    for square in tier {
      invariant every each in tier { @distances[each] is some(own) and own == distance }

      // A square's distance never changes once it's set, so the next tier's stay right.
      invariant every each in next_tier { @distances[each] is some(own) and own == distance + 1 }

      feeders = grid.neighbors(square).filter(next => {
        layout.plots[next].pipe is not none and (@distances[next] else distance + 1) == distance + 1
      })

      for at, feeder in feeders {
        invariant every each in feeders { (@distances[each] else distance + 1) == distance + 1 }
        invariant every each in feeders[..at] { @distances[each] is not none }

        @distances[feeder] = distance + 1
        next_tier.push_unique(feeder)
      }

      @tiers[distance].push(Junction { square, feeders })
    }

    tier = next_tier
    distance += 1
  }
}

fn Sewer.find_heads(edit self, layout: Layout) {
  for _, tier in reverse @tiers {
    for junction in tier {
      plot = layout.plots[junction.square]
      var head = if plot.has(:drain) { plot.ground_level() } else { 0 }
      for feeder in junction.feeders { head = max(head, @heads[feeder]) }
      @heads[junction.square] = head
    }
  }
}

// The way that this square's pipe runs, or one of them if it forks. It's none at a dead end.
pub fn Sewer.direction_at(self, square: Square) -> grid.Direction? {
  distance = try @distances[square]
  if @outfalls.has(square) { return :south }
  grid.Direction.all.first_where(direction => {
    grid.neighbor(square, direction) is some(next) and @distances[next] == distance - 1
  })
}

// Nothing has come into the pipes that are this far from the end of their line, or further.
spec fn Sewer.is_unfed_from(self, distance: Int, water: Water) -> Bool {
  every square: Square {
    if @distances[square] is some(own) and own >= distance {
      liters_into(water.moves, :pipe(square)) == 0
    }
  }
}

// Moves the water in the pipes one square along, starting downstream to make room for the rest.
pub fn Sewer.flow(self, edit water: Water, layout: Layout, fixes: Fixes) {
  proved require every square: Square { liters_into(water.moves, :pipe(square)) == 0 }
  claim water.pipes_keep_pace()

  for outfall in @outfalls {
    invariant every square: Square { liters_into(water.moves, :pipe(square)) == 0 }

    water.move_all(:pipe(outfall), :creek)
  }

  for distance, tier in @tiers {
    invariant water.pipes_keep_pace() and @is_unfed_from(distance, water)

    for junction in tier {
      invariant water.pipes_keep_pace() and @is_unfed_from(distance + 1, water)

      share_room(edit water, junction)
    }

    // Nothing spills until both sides of a fork have taken what they can.
    for junction in tier {
      invariant water.pipes_keep_pace() and @is_unfed_from(distance + 1, water)

      if fixes.on[junction.square] == :tank { overflow_into_tank(edit water, fixes, junction) }
    }

    for junction in tier {
      invariant water.pipes_keep_pace() and @is_unfed_from(distance + 1, water)

      if layout.plots[junction.square].has(:manhole) { @back_up(edit water, layout, junction) }
    }
  }
}

// Of all the pipes, water came only into this junction's, and went only out of its feeders.
spec fn flowed_only_at(junction: Junction, before: Water, after: Water) -> Bool {
  every square: Square {
    (square == junction.square
        or liters_into(after.moves, :pipe(square)) == liters_into(before.moves, :pipe(square)))
      and (junction.feeders.has(square)
        or liters_out_of(after.moves, :pipe(square)) == liters_out_of(before.moves, :pipe(square)))
  }
}

// Each feeder gets the same fraction of its water in. If one went first, only the other's would
// ever spill, and the dye would blame the wrong roofs.
fn share_room(edit water: Water, junction: Junction) {
  claim flowed_only_at(junction, old water, water)

  var waiting = junction.feeders.sum(feeder => water.liters.pipes[feeder])
  for feeder in junction.feeders {
    held = water.liters.pipes[feeder]
    if held == 0 { continue }
    share = water.room_in_pipe(junction.square) * held / waiting
    water.move(:pipe(feeder), :pipe(junction.square), share)
    waiting -= held
  }
}

fn overflow_into_tank(edit water: Water, fixes: Fixes, tank: Junction) {
  claim flowed_only_at(tank, old water, water)

  for feeder in tank.feeders {
    water.move(:pipe(feeder), :store(tank.square), fixes.room_at(water, tank.square))
  }
}

// What the pipe under a manhole couldn't accept comes up into the street.
fn Sewer.back_up(self, edit water: Water, layout: Layout, manhole: Junction) {
  claim flowed_only_at(manhole, old water, water)

  for feeder in manhole.feeders {
    headroom = @heads[feeder] - ground.level(layout, water, manhole.square)
    if headroom > 0 {
      water.move(:pipe(feeder), :surface(manhole.square), headroom)
    }
  }
}

// A drain only gets the room that's left by the water from upstream.
pub fn take_in_drains(edit water: Water, layout: Layout) {
  claim water.left_no_pipe_since(old water)

  for square, plot in layout.plots {
    if plot.has(:drain) {
      water.move(:surface(square), :pipe(square), drain_liters_per_second * grid.seconds_per_tick)
    }
  }
}
