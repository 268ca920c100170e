// The pipes: which way they run, what they carry, and where they back up.
import ./fixes { Fixes }
import ./grid { Direction, Square, square_count }
import ./ground
import ./layout { Layout }
import ./pools { Place }
import ./water { Water, liters_into, liters_out_of }

const drain_liters_per_second = 25

// One square's pipe, and the pipes beside it that run into it.
data Junction { square: Square, feeders: List<Square> }

// Where water can go at a junction, in the order that it tries them.
type Outlet = pipe | tank | manhole

// From a feeder to a junction that it runs into.
data Link { from: Square, to: Square }

data Share { link: Link, liters: Size }

pub type Sewer {
  outfalls: List<Square>,
  // The junctions, grouped by how far they are from the end of their line, nearest first.
  tiers: List<List<Junction>> = [],
  distances: [Size?; square_count] = [none; square_count],
  // The level of the highest drain at or upstream of each pipe. Its water can't rise above that.
  heads: [Size; square_count] = [0; square_count],
}
  // So `flow` has finished emptying each pipe before it begins to fill it.
  claim are_in_order(@tiers, @distances)
  claim every outfall in @outfalls { outfall / 24 == 14 }

pub spec fn may_leave_pipe(from: Square, to: Place) -> Bool {
  match to {
    :pipe(next) | :store(next) | :surface(next) => ground.share_a_side(from, next)
    :creek => from / 24 == 14
    :soil => false
  }
}

spec fn are_in_order(tiers: [List<Junction>], distances: [Size?; square_count]) -> Bool {
  every distance, tier in tiers {
    every junction in tier { is_at(junction, distance, distances) }
  }
}

// A junction's feeders are all beside it, and one square further from the end of the line than it
// is.
spec fn is_at(junction: Junction, distance: Int, distances: [Size?; square_count]) -> Bool {
  (distances[junction.square] is some(own) and own == distance)
    and every feeder in junction.feeders {
      (distances[feeder] is some(further) and further == distance + 1)
        and ground.share_a_side(feeder, junction.square)
    }
}

// Pipes that touch are joined, and run the shortest way to the creek. Any that don't reach it run
// to their lowest square, and back up from there.
pub fn Sewer.new(layout: Layout) -> Sewer {
  var piped = List<Square>()
  for square, plot in layout.plots {
    if plot.pipe is not none { piped.push(square) }
  }

  outfalls = piped.filter(square => grid.is_by_creek(square))
  var sewer = Sewer { outfalls }
  sewer.trace_upstream(layout, outfalls)
  for square in piped.sorted_by(each => layout.plots[each].height) {
    if sewer.distances[square] is none { sewer.trace_upstream(layout, [square]) }
  }

  sewer.find_heads(layout)
  sewer
}

fn Sewer.trace_upstream(edit self, layout: Layout, ends: [Square]) {
  proved require every end in ends { @distances[end] is none }

  var tier = copy ends, distance = 0
  for end in ends { @distances[end] = 0 }

  while not tier.is_empty() {
    invariant every square in tier { @distances[square] is some(own) and own == distance }

    if @tiers.size == distance { @tiers.push([]) }
    var next_tier = List<Square>()
    for square in tier {
      invariant every each in tier { @distances[each] is some(own) and own == distance }

      // A square's distance never changes once it's set, so the next tier's stay right.
      invariant every each in next_tier { @distances[each] is some(own) and own == distance + 1 }

      feeders = grid.neighbors(square).filter(next => {
        layout.plots[next].pipe is not none and (@distances[next] else distance + 1) == distance + 1
      })

      for at, feeder in feeders {
        invariant every each in feeders { (@distances[each] else distance + 1) == distance + 1 }
        invariant every each in feeders[..at] { @distances[each] is not none }

        @distances[feeder] = distance + 1
        next_tier.push_unique(feeder)
      }

      @tiers[distance].push(Junction { square, feeders })
    }

    tier = next_tier
    distance += 1
  }
}

fn Sewer.find_heads(edit self, layout: Layout) {
  for _, tier in reverse @tiers {
    for junction in tier {
      plot = layout.plots[junction.square]
      var head = if plot.has(:drain) { plot.ground_level() } else { 0 }
      for feeder in junction.feeders { head = max(head, @heads[feeder]) }
      @heads[junction.square] = head
    }
  }
}

// The square that this one's pipe runs into on that side, if it does.
fn Sewer.downstream(self, square: Square, side: Direction) -> Square? {
  distance = try @distances[square]
  next = try grid.neighbor(square, side)
  if @distances[next] == distance - 1 { next } else { none }
}

// The way that this square's pipe runs, or one of them if it forks. It's none at a dead end.
pub fn Sewer.direction_at(self, square: Square) -> Direction? {
  if @outfalls.has(square) { return :south }
  Direction.all.first_where(side => @downstream(square, side) is not none)
}

// Nothing has come into the pipes that are this far from the end of their line, or further.
spec fn Sewer.is_unfed_from(self, distance: Int, water: Water) -> Bool {
  every square: Square {
    if @distances[square] is some(own) and own >= distance {
      liters_into(water.moves, :pipe(square)) == 0
    }
  }
}

// Moves the water in the pipes one square along, starting downstream to make room for the rest.
pub fn Sewer.flow(self, edit water: Water, layout: Layout, fixes: Fixes) {
  proved require every square: Square { liters_into(water.moves, :pipe(square)) == 0 }
  claim water.pipes_keep_pace()

  for outfall in @outfalls {
    invariant every square: Square { liters_into(water.moves, :pipe(square)) == 0 }

    water.move_all(:pipe(outfall), :creek)
  }

  for distance, tier in @tiers {
    invariant water.pipes_keep_pace() and @is_unfed_from(distance, water)

    // Nothing spills until every side of a fork has taken what it can.
    for outlet in Outlet.all {
      invariant water.pipes_keep_pace() and @is_unfed_from(distance + 1, water)

      @pass_on(edit water, layout, fixes, tier, outlet)
    }
  }
}

// Moves all that it can from a tier's feeders into one kind of outlet. If one side of a fork fills
// up, the next round offers the rest to the others.
fn Sewer.pass_on(
  self,
  edit water: Water,
  layout: Layout,
  fixes: Fixes,
  tier: [Junction],
  outlet: Outlet,
) {
  claim flowed_only_at(tier, old water, water)

  loop {
    invariant flowed_only_at(tier, old water, water)

    var shares = @fair_shares(water, tier, link => @room_for(water, layout, fixes, link, outlet))
    if shares.is_empty() { return }

    // Water with a low head goes up a manhole first, or the rest could raise the street beyond it.
    if outlet is :manhole { shares.sort_by(share => @heads[share.link.from]) }
    for share in shares {
      invariant flowed_only_at(tier, old water, water)

      liters = min(share.liters, @room_for(water, layout, fixes, share.link, outlet))
      if liters > 0 {
        water.move(:pipe(share.link.from), outlet.on(share.link.to), liters)
      }
    }
  }
}

// Of all the pipes, water came only into these junctions', and went only out of their feeders.
spec fn flowed_only_at(tier: [Junction], before: Water, after: Water) -> Bool {
  every square: Square {
    (liters_into(after.moves, :pipe(square)) == liters_into(before.moves, :pipe(square))
        or any junction in tier { junction.square == square })
      and (liters_out_of(after.moves, :pipe(square)) == liters_out_of(before.moves, :pipe(square))
        or any junction in tier { junction.feeders.has(square) })
  }
}

fn Outlet.on(self, square: Square) -> Place {
  match self {
    :pipe => :pipe(square)
    :tank => :store(square)
    :manhole => :surface(square)
  }
}

// How much could go by this outlet at the end of a link, which is nothing if it has no such outlet.
fn Sewer.room_for(
  self,
  water: Water,
  layout: Layout,
  fixes: Fixes,
  link: Link,
  outlet: Outlet,
) -> Size {
  match outlet {
    :pipe => water.room_in_pipe(link.to)
    :tank if fixes.on[link.to] == :tank => fixes.room_at(water, link.to)
    :manhole if layout.plots[link.to].has(:manhole) =>
      max(@heads[link.from] - ground.level(layout, water, link.to), 0)
    :tank | :manhole => 0
  }
}

// Pipes that meet each get the same fraction of their offer in. If one went first, only the other's
// would ever spill, and the dye would blame the wrong roofs. So all of the shares are worked out
// before any water moves. They're rounded up, to leave no odd liter behind.
fn Sewer.fair_shares(self, water: Water, tier: [Junction], room: fn(Link) -> Size) -> List<Share> {
  claim every share in result {
    any junction in tier {
      junction.square == share.link.to and junction.feeders.has(share.link.from)
    }
  }

  var shares = List<Share>()
  for junction in tier {
    to = junction.square
    offered = junction.feeders.sum(from => @offer(water, Link { from, to }, room))
    if offered == 0 { continue }
    for from in junction.feeders {
      link = Link { from, to }
      offer = @offer(water, link, room)
      shares.push(Share { link, liters: min(offer, (room(link) * offer).ceil_div(offered)) })
    }
  }

  shares
}

// A pipe that forks offers its water to each side in proportion to the room there. If one side went
// first, a street could flood while the other pipe stood empty.
fn Sewer.offer(self, water: Water, link: Link, room: fn(Link) -> Size) -> Size {
  held = water.liters.pipes[link.from]
  if held == 0 or room(link) == 0 { return 0 }
  room_on_all_sides = Direction.all.sum(side => {
    if @downstream(link.from, side) is some(to) { room(Link { from: link.from, to }) } else { 0 }
  })

  (held * room(link)).ceil_div(room_on_all_sides)
}

// A drain only gets the room that's left by the water from upstream.
pub fn take_in_drains(edit water: Water, layout: Layout) {
  claim water.left_no_pipe_since(old water)

  for square, plot in layout.plots {
    if plot.has(:drain) {
      water.move(:surface(square), :pipe(square), drain_liters_per_second * grid.seconds_per_tick)
    }
  }
}
