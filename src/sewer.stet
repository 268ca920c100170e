// The pipes: what they carry, and where they back up.
import ./fixes { Fixes }
import ./grid { Square, square_count }
import ./ground
import ./layout { Layout, drain_liters_per_second }
import ./manholes { Heads, are_low_enough }
import ./pools { Place }
import ./routes { Routes }
import ./water { Water, liters_into, liters_out_of }

const drain_liters_per_tick = drain_liters_per_second * grid.seconds_per_tick

// One square's pipe, and the pipes of one tier that run into it.
pub data Junction { square: Square, feeders: List<Square> }

// Where water can go at a junction, in the order that it tries them. A clear way has room all the
// way to the creek, and not just on the next square. Only a pipe that has a choice looks that far.
type Outlet = shortest_clear_way | clear_way | pipe | tank | manhole

// How far each pipe can be filled from upstream in this tick, without more backing up further on.
type Limits = [Size; square_count]

// From a feeder to a junction that it runs into.
pub data Link { from: Square, to: Square }

data Share { link: Link, liters: Size }

pub type Sewer {
  pub readonly outfalls: List<Square>,
  // For each square, the pipes that its own runs into.
  ways: List<List<Square>>,
  // For each square, the pipes whose shortest way runs into it.
  regular_feeders: List<List<Square>> = List.filled(square_count, []),
  // A pipe's tier is how far it is from the end of its line, by the longest of its ways.
  pub readonly tier_of: [Size?; square_count] = [none; square_count],
  // For each tier, the junctions that the tier after it runs into.
  pub readonly junctions_by_tier: List<List<Junction>> = [],
  // Whether any drain's water can get to each pipe, even as overflow.
  pub readonly is_fed_by_drain: [Bool; square_count] = [false; square_count],
}
  // So `flow` has finished emptying each pipe before it begins to fill it.
  claim are_in_order(@junctions_by_tier, @tier_of)
  claim every outfall in @outfalls { outfall / 24 == 14 }

pub spec fn may_leave_pipe(from: Square, to: Place) -> Bool {
  match to {
    :pipe(next) | :store(next) | :surface(next) => ground.share_a_side(from, next)
    :creek => from / 24 == 14
    :backlog(_) | :soil => false
  }
}

spec fn are_in_order(junctions_by_tier: [List<Junction>], tier_of: [Size?; square_count]) -> Bool {
  every tier, junctions in junctions_by_tier {
    every junction in junctions { is_at(junction, tier, tier_of) }
  }
}

// A junction is in this tier or an earlier one, and its feeders are all beside it and in the next.
spec fn is_at(junction: Junction, tier: Int, tier_of: [Size?; square_count]) -> Bool {
  (tier_of[junction.square] is some(own) and own <= tier) and every feeder in junction.feeders {
    (tier_of[feeder] is some(further) and further == tier + 1)
      and ground.share_a_side(feeder, junction.square)
  }
}

pub fn Sewer.new(layout: Layout) -> Sewer {
  routes = Routes.new(layout)
  outfalls = routes.pipes.filter(square => grid.is_by_creek(square))
  var sewer = Sewer { outfalls, ways: routes.ways }
  sewer.find_tiers(routes.pipes)
  sewer.find_shortest_ways()
  sewer.find_fed_pipes(layout)
  sewer
}

// A pipe gets its tier as soon as all of those that it runs into have theirs.
fn Sewer.find_tiers(edit self, pipes: [Square]) {
  proved require @junctions_by_tier.is_empty() and every tier in @tier_of { tier is none }

  for square in pipes {
    if @ways[square].is_empty() { @tier_of[square] = 0 }
  }

  loop {
    invariant every square: Square { (@tier_of[square] else 0) <= @junctions_by_tier.size }

    ready = pipes.filter(square => {
      @tier_of[square] is none and @ways[square].all(to => @tier_of[to] is not none)
    })

    if ready.is_empty() { return }
    junctions = @junctions_fed_by(ready, pipes)
    spec before = @tier_of
    for at, square in ready {
      invariant every each: Square {
        @tier_of[each]
          == if ready[..at].has(each) { some(@junctions_by_tier.size + 1) } else { before[each] }
      }

      @tier_of[square] = @junctions_by_tier.size + 1
    }

    @junctions_by_tier.push(junctions)
  }
}

fn Sewer.junctions_fed_by(self, ready: [Square], pipes: [Square]) -> List<Junction> {
  claim every junction in result {
    @tier_of[junction.square] is not none and every feeder in junction.feeders {
      ready.has(feeder) and ground.share_a_side(feeder, junction.square)
    }
  }

  var junctions = List<Junction>()
  for square in pipes {
    if @tier_of[square] is none or not ready.any(from => @ways[from].has(square)) { continue }
    feeders = grid.neighbors(square).filter(from => ready.has(from) and @ways[from].has(square))
    junctions.push(Junction { square, feeders })
  }

  junctions
}

fn Sewer.find_shortest_ways(edit self) {
  var distances = [0; square_count]
  for junctions in @junctions_by_tier {
    for junction in junctions {
      for from in junction.feeders {
        shortest = @ways[from].map(to => distances[to]).min() else panic("a feeder has a way")
        distances[from] = shortest + 1
        if distances[junction.square] == shortest { @regular_feeders[junction.square].push(from) }
      }
    }
  }
}

fn Sewer.find_fed_pipes(edit self, layout: Layout) {
  for square, plot in layout.plots { @is_fed_by_drain[square] = plot.has(:drain) }
  for _, junctions in reverse @junctions_by_tier {
    for junction in junctions {
      if junction.feeders.any(from => @is_fed_by_drain[from]) {
        @is_fed_by_drain[junction.square] = true
      }
    }
  }
}

pub fn Sewer.is_shortest(self, link: Link) -> Bool { @regular_feeders[link.to].has(link.from) }

// A sewer's tiers never change, so water that only goes to earlier ones can't go round in a
// circle. Resizing a pipe makes a new sewer.
pub spec fn Sewer.runs_down(self, from: Square, to: Square) -> Bool {
  @tier_of[from] is some(upper) and @tier_of[to] is some(lower) and lower < upper
}

spec fn Sewer.feeds(self, from: Square, to: Square) -> Bool {
  any junctions in @junctions_by_tier {
    any junction in junctions { junction.square == to and junction.feeders.has(from) }
  }
}

// Water can get from one pipe to the other by any of their ways, in at most so many steps.
pub spec fn Sewer.leads(self, from: Square, to: Square, steps: Int) -> Bool {
  if steps <= 0 { return from == to }
  from == to or any last: Square { @feeds(last, to) and @leads(from, last, steps - 1) }
}

// Nothing has come into the pipes of this tier or a later one.
spec fn Sewer.is_unfed_from(self, tier: Int, water: Water) -> Bool {
  every square: Square {
    if @tier_of[square] is some(own) and own >= tier {
      liters_into(water.moves, :pipe(square)) == 0
    }
  }
}

// Moves the water in the pipes one square along, starting downstream to make room for the rest.
pub fn Sewer.flow(self, edit water: Water, layout: Layout, fixes: Fixes) {
  proved require every square: Square { liters_into(water.moves, :pipe(square)) == 0 }
  claim water.pipes_keep_pace()

  var limits: Limits = [0; square_count]
  for outfall in @outfalls {
    invariant every square: Square { liters_into(water.moves, :pipe(square)) == 0 }

    water.move_all(:pipe(outfall), :creek)
    limits[outfall] = fill_limit(water, layout, outfall, water.pipe_volumes[outfall])
  }

  heads = manholes.heads_in(self, layout, water.liters.surface)
  for tier, junctions in @junctions_by_tier {
    invariant water.pipes_keep_pace() and @is_unfed_from(tier, water)
    invariant are_low_enough(self, heads, layout, water.liters.surface)

    onward = @room_onward(water, limits, junctions)

    // Nothing spills until each of a pipe's ways has taken what it can.
    for outlet in Outlet.all {
      invariant water.pipes_keep_pace() and @is_unfed_from(tier + 1, water)
      invariant are_low_enough(self, heads, layout, water.liters.surface)

      @pass_on(edit water, layout, fixes, limits, heads, junctions, outlet)
    }

    for (square, liters) in onward { limits[square] = fill_limit(water, layout, square, liters) }
  }
}

// Moves all that it can from these junctions' feeders into one kind of outlet. If one side of a
// fork fills up, the next round offers the rest to the others.
fn Sewer.pass_on(
  self,
  edit water: Water,
  layout: Layout,
  fixes: Fixes,
  limits: Limits,
  heads: Heads,
  junctions: [Junction],
  outlet: Outlet,
) {
  proved require every junction in junctions {
    every feeder in junction.feeders { ground.share_a_side(feeder, junction.square) }
  }

  proved require are_low_enough(self, heads, layout, water.liters.surface)
  claim flowed_only_at(junctions, old water, water)
  claim streets_only_rose(old water, water)

  loop {
    invariant flowed_only_at(junctions, old water, water) and streets_only_rose(old water, water)

    shares = @fair_shares(
      water,
      junctions,
      outlet,
      link => @room_for(water, layout, fixes, limits, heads, link, outlet),
    )
    if shares.is_empty() { return }
    for share in shares {
      invariant flowed_only_at(junctions, old water, water) and streets_only_rose(old water, water)

      liters = min(share.liters, @room_for(water, layout, fixes, limits, heads, share.link, outlet))
      if liters > 0 {
        // Without this, the proof that water only goes to the next square takes a long search.
        prove ground.share_a_side(share.link.from, share.link.to)
        water.move(:pipe(share.link.from), outlet.on(share.link.to), liters)
      }
    }
  }
}

// Of all the pipes, water came only into these junctions', and went only out of their feeders.
spec fn flowed_only_at(junctions: [Junction], before: Water, after: Water) -> Bool {
  every square: Square {
    (liters_into(after.moves, :pipe(square)) == liters_into(before.moves, :pipe(square))
        or any junction in junctions { junction.square == square })
      and (liters_out_of(after.moves, :pipe(square)) == liters_out_of(before.moves, :pipe(square))
        or any junction in junctions { junction.feeders.has(square) })
  }
}

spec fn streets_only_rose(before: Water, after: Water) -> Bool {
  every square: Square {
    after.liters.at(:surface(square)) >= before.liters.at(:surface(square))
  }
}

fn Outlet.on(self, square: Square) -> Place {
  match self {
    :shortest_clear_way | :clear_way | :pipe => :pipe(square)
    :tank => :store(square)
    :manhole => :surface(square)
  }
}

// How much could go by this outlet at the end of a link, which is nothing if it has no such outlet.
fn Sewer.room_for(
  self,
  water: Water,
  layout: Layout,
  fixes: Fixes,
  limits: Limits,
  heads: Heads,
  link: Link,
  outlet: Outlet,
) -> Size {
  match outlet {
    :shortest_clear_way | :clear_way if @ways[link.from].size == 1 => 0
    :shortest_clear_way if not @is_shortest(link) => 0
    :shortest_clear_way | :clear_way => @clear_room(water, limits, link)
    :pipe => water.room_in_pipe(link.to)
    :tank if fixes.on[link.to] == :tank => fixes.room_at(water, link.to)
    :manhole if layout.plots[link.to].has(:manhole) and @is_fed_by_drain[link.from] =>
      max(heads[link.to] - ground.level(layout, water, link.to), 0)
    :tank | :manhole => 0
  }
}

// How much more a link could carry all the way to the creek. Room is left for the other pipes whose
// shortest way it joins. Those in earlier tiers have already had their turn.
fn Sewer.clear_room(self, water: Water, limits: Limits, link: Link) -> Size {
  var room = limits[link.to] - water.liters.pipes[link.to]
  for other in @regular_feeders[link.to] {
    if other != link.from and (@tier_of[other] else 0) >= (@tier_of[link.from] else 0) {
      room -= water.liters.pipes[other]
    }
  }

  max(room, 0)
}

// What each of these junctions' feeders can get to the creek in this tick, before any of it has
// gone.
fn Sewer.room_onward(
  self,
  water: Water,
  limits: Limits,
  junctions: [Junction],
) -> List<(Square, Size)> {
  var onward = List<(Square, Size)>()
  for junction in junctions {
    for from in junction.feeders {
      onward.push((from, @ways[from].sum(to => @clear_room(water, limits, Link { from, to }))))
    }
  }

  onward
}

// Once a pipe has had its turn, it can take as much as it can pass on, less what its drain wants.
// That's on top of any water that's stuck in it. If that had to clear first, the pipe would run dry
// before more arrived.
fn fill_limit(water: Water, layout: Layout, square: Square, onward: Size) -> Size {
  by_drain = if layout.plots[square].has(:drain) {
    min(water.liters.surface[square], drain_liters_per_tick)
  } else {
    0
  }

  max(min(water.liters.pipes[square] + onward, water.pipe_volumes[square]) - by_drain, 0)
}

// Pipes that meet each get the same fraction of their offer in. If one went first, only the other's
// would ever spill, and the dye would blame the wrong roofs. So all of the shares are worked out
// before any water moves. They're rounded up, to leave no odd liter behind.
fn Sewer.fair_shares(
  self,
  water: Water,
  junctions: [Junction],
  outlet: Outlet,
  room: fn(Link) -> Size,
) -> List<Share> {
  claim every share in result {
    any junction in junctions {
      junction.square == share.link.to and junction.feeders.has(share.link.from)
    }
  }

  var shares = List<Share>()
  for junction in junctions {
    to = junction.square
    offered = junction.feeders.sum(from => @offer(water, Link { from, to }, outlet, room))
    if offered == 0 { continue }
    for from in junction.feeders {
      link = Link { from, to }
      offer = @offer(water, link, outlet, room)
      shares.push(Share { link, liters: min(offer, (room(link) * offer).ceil_div(offered)) })
    }
  }

  shares
}

// A pipe that forks offers its water to each side in proportion to the room on that square. If one
// side went first, a street could flood while the other pipe stood empty.
fn Sewer.offer(self, water: Water, link: Link, outlet: Outlet, room: fn(Link) -> Size) -> Size {
  held = water.liters.pipes[link.from]
  if held == 0 or room(link) == 0 { return 0 }
  var on_this_side = 0, on_all_sides = 0
  for to in @ways[link.from] {
    allowed = room(Link { from: link.from, to })
    weight = if allowed > 0 and outlet.on(to) is :pipe(_) {
      water.room_in_pipe(to)
    } else {
      allowed
    }

    on_all_sides += weight
    if to == link.to { on_this_side = weight }
  }

  (held * on_this_side).ceil_div(on_all_sides)
}

// A backlog only gets the room that's left by the water from upstream.
pub fn take_in_backlogs(edit water: Water) {
  claim water.left_no_pipe_since(old water)

  for square in 0..square_count {
    if water.liters.backlogs[square] > 0 { water.move_all(:backlog(square), :pipe(square)) }
  }
}

// A drain only gets the room that's left by the water from upstream, and by any backlog.
pub fn take_in_drains(edit water: Water, layout: Layout) {
  claim water.left_no_pipe_since(old water)

  for square, plot in layout.plots {
    if plot.has(:drain) {
      water.move(:surface(square), :pipe(square), drain_liters_per_tick)
    }
  }
}
