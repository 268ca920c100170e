// One tick of the water in the pipes: what they carry, and where they back up.
import ./fixes { Fixes }
import ./grid { Square, square_count }
import ./ground
import ./layout { Layout, drain_liters_per_second }
import ./manholes { Heads }
import ./pools { Place }
import ./sewer { Junction, Link, Sewer }
import ./water { Water, liters_into, liters_out_of }

const drain_liters_per_tick = drain_liters_per_second * grid.seconds_per_tick

// Where water can go at a junction, in the order that it tries them. A clear way has room all the
// way to the creek, and not just on the next square. Only a pipe that has a choice looks that far.
type Outlet = shortest_clear_way | clear_way | pipe | tank | manhole

data Share { link: Link, liters: Size }

// What the water in the pipes is up against in this tick.
type Flow {
  sewer: read Sewer,
  layout: read Layout,
  fixes: read Fixes,
  heads: Heads,
  // How far each pipe can be filled from upstream, without more backing up further on. It's set
  // once that pipe has had its turn.
  limits: [Size; square_count] = [0; square_count],
}

pub spec fn may_leave_pipe(from: Square, to: Place) -> Bool {
  match to {
    :pipe(next) | :store(next) | :surface(next) => ground.share_a_side(from, next)
    :creek => from / 24 == 14
    :backlog(_) | :soil => false
  }
}

// Nothing has come into the pipes of this tier or a later one.
spec fn is_unfed_from(sewer: Sewer, tier: Int, water: Water) -> Bool {
  every square: Square {
    if sewer.tier_of[square] is some(own) and own >= tier {
      liters_into(water.moves, :pipe(square)) == 0
    }
  }
}

spec fn Flow.has_safe_heads(self, water: Water) -> Bool {
  manholes.are_low_enough(@sewer, @heads, @layout, water.liters.surface)
}

// Moves the water in the pipes one square along, starting downstream to make room for the rest.
pub fn run_pipes(edit water: Water, sewer: Sewer, layout: Layout, fixes: Fixes) {
  proved require every square: Square { liters_into(water.moves, :pipe(square)) == 0 }
  claim water.pipes_keep_pace()

  for outfall in sewer.outfalls {
    invariant every square: Square { liters_into(water.moves, :pipe(square)) == 0 }

    water.move_all(:pipe(outfall), :creek)
  }

  heads = manholes.heads_in(sewer, layout, water.liters.surface)
  var flow = Flow { sewer, layout, fixes, heads }
  for outfall in sewer.outfalls { flow.set_limit(water, outfall, water.pipe_volumes[outfall]) }
  for tier, junctions in sewer.junctions_by_tier {
    invariant water.pipes_keep_pace() and is_unfed_from(sewer, tier, water)
    invariant flow.has_safe_heads(water)

    onward = flow.room_onward(water, junctions)

    // Nothing spills until each of a pipe's ways has taken what it can.
    for outlet in Outlet.all {
      invariant water.pipes_keep_pace() and is_unfed_from(sewer, tier + 1, water)
      invariant flow.has_safe_heads(water)

      flow.pass_on(edit water, junctions, outlet)
    }

    for (square, liters) in onward { flow.set_limit(water, square, liters) }
  }
}

// Moves all that it can from these junctions' feeders into one kind of outlet. If one side of a
// fork fills up, the next round offers the rest to the others.
fn Flow.pass_on(self, edit water: Water, junctions: [Junction], outlet: Outlet) {
  proved require every junction in junctions {
    every feeder in junction.feeders { ground.share_a_side(feeder, junction.square) }
  }

  proved require @has_safe_heads(water)
  claim flowed_only_at(junctions, old water, water)
  claim streets_only_rose(old water, water)

  loop {
    invariant flowed_only_at(junctions, old water, water) and streets_only_rose(old water, water)

    shares = @fair_shares(water, junctions, outlet)
    if shares.is_empty() { return }
    for share in shares {
      invariant flowed_only_at(junctions, old water, water) and streets_only_rose(old water, water)

      liters = min(share.liters, @room_for(water, share.link, outlet))
      if liters > 0 {
        // Without this, the proof that water only goes to the next square takes a long search.
        prove ground.share_a_side(share.link.from, share.link.to)
        water.move(:pipe(share.link.from), outlet.on(share.link.to), liters)
      }
    }
  }
}

// Of all the pipes, water came only into these junctions', and went only out of their feeders.
spec fn flowed_only_at(junctions: [Junction], before: Water, after: Water) -> Bool {
  every square: Square {
    (liters_into(after.moves, :pipe(square)) == liters_into(before.moves, :pipe(square))
        or any junction in junctions { junction.square == square })
      and (liters_out_of(after.moves, :pipe(square)) == liters_out_of(before.moves, :pipe(square))
        or any junction in junctions { junction.feeders.has(square) })
  }
}

spec fn streets_only_rose(before: Water, after: Water) -> Bool {
  every square: Square {
    after.liters.at(:surface(square)) >= before.liters.at(:surface(square))
  }
}

fn Outlet.on(self, square: Square) -> Place {
  match self {
    :shortest_clear_way | :clear_way | :pipe => :pipe(square)
    :tank => :store(square)
    :manhole => :surface(square)
  }
}

// How much could go by this outlet at the end of a link, which is nothing if it has no such outlet.
fn Flow.room_for(self, water: Water, link: Link, outlet: Outlet) -> Size {
  match outlet {
    :shortest_clear_way | :clear_way if @sewer.ways[link.from].size == 1 => 0
    :shortest_clear_way if not @sewer.is_shortest(link) => 0
    :shortest_clear_way | :clear_way => @clear_room(water, link)
    :pipe => water.room_in_pipe(link.to)
    :tank if @fixes.on[link.to] == :tank => @fixes.room_at(water, link.to)
    :manhole if @layout.plots[link.to].has(:manhole) and @sewer.is_fed_by_drain[link.from] =>
      max(@heads[link.to] - ground.level(@layout, water, link.to), 0)
    :tank | :manhole => 0
  }
}

// How much more a link could carry all the way to the creek. Room is left for the other pipes whose
// shortest way it joins. Those in earlier tiers have already had their turn.
fn Flow.clear_room(self, water: Water, link: Link) -> Size {
  var room = @limits[link.to] - water.liters.pipes[link.to]
  tier = @sewer.tier_of[link.from] else 0
  for other in @sewer.regular_feeders[link.to] {
    if other != link.from and (@sewer.tier_of[other] else 0) >= tier {
      room -= water.liters.pipes[other]
    }
  }

  max(room, 0)
}

// What each of these junctions' feeders can get to the creek in this tick, before any has gone.
fn Flow.room_onward(self, water: Water, junctions: [Junction]) -> List<(Square, Size)> {
  var onward = List<(Square, Size)>()
  for junction in junctions {
    for from in junction.feeders {
      onward.push((from, @sewer.ways[from].sum(to => @clear_room(water, Link { from, to }))))
    }
  }

  onward
}

// Once a pipe has had its turn, it can take as much as it can pass on, less what its drain wants.
// That's on top of any water that's stuck in it. If that had to clear first, the pipe would run dry
// before more arrived.
fn Flow.set_limit(edit self, water: Water, square: Square, onward: Size) {
  by_drain = if @layout.plots[square].has(:drain) {
    min(water.liters.surface[square], drain_liters_per_tick)
  } else {
    0
  }

  at_most = min(water.liters.pipes[square] + onward, water.pipe_volumes[square])
  @limits[square] = max(at_most - by_drain, 0)
}

// Pipes that meet each get the same fraction of their offer in. If one went first, only the other's
// would ever spill, and the dye would blame the wrong roofs. So all of the shares are worked out
// before any water moves. They're rounded up, to leave no odd liter behind.
fn Flow.fair_shares(self, water: Water, junctions: [Junction], outlet: Outlet) -> List<Share> {
  claim every share in result {
    any junction in junctions {
      junction.square == share.link.to and junction.feeders.has(share.link.from)
    }
  }

  var shares = List<Share>()
  for junction in junctions {
    to = junction.square
    offered = junction.feeders.sum(from => @offer(water, Link { from, to }, outlet))
    if offered == 0 { continue }
    for from in junction.feeders {
      link = Link { from, to }
      offer = @offer(water, link, outlet)
      room = @room_for(water, link, outlet)
      shares.push(Share { link, liters: min(offer, (room * offer).ceil_div(offered)) })
    }
  }

  shares
}

// A pipe that forks offers its water to each side in proportion to the room on that square. If one
// side went first, a street could flood while the other pipe stood empty.
fn Flow.offer(self, water: Water, link: Link, outlet: Outlet) -> Size {
  held = water.liters.pipes[link.from]
  if held == 0 or @room_for(water, link, outlet) == 0 { return 0 }
  if @sewer.ways[link.from].size == 1 { return held }
  var on_this_side = 0, on_all_sides = 0
  for to in @sewer.ways[link.from] {
    allowed = @room_for(water, Link { from: link.from, to }, outlet)
    weight = if allowed > 0 and outlet.on(to) is :pipe(_) {
      water.room_in_pipe(to)
    } else {
      allowed
    }

    on_all_sides += weight
    if to == link.to { on_this_side = weight }
  }

  (held * on_this_side).ceil_div(on_all_sides)
}

// A backlog only gets the room that's left by the water from upstream.
pub fn take_in_backlogs(edit water: Water) {
  claim water.left_no_pipe_since(old water)

  for square in 0..square_count {
    if water.liters.backlogs[square] > 0 { water.move_all(:backlog(square), :pipe(square)) }
  }
}

// A drain only gets the room that's left by the water from upstream, and by any backlog.
pub fn take_in_drains(edit water: Water, layout: Layout) {
  claim water.left_no_pipe_since(old water)

  for square, plot in layout.plots {
    if plot.has(:drain) {
      water.move(:surface(square), :pipe(square), drain_liters_per_tick)
    }
  }
}
