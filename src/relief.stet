// When a line that has drains of its own may relieve a main.
//
// Its drains make it a main too, and a main keeps its shortest way, which may be into the very pipe
// that it should relieve. So it stops being one, if that pipe needs relief and its own water has
// another way. How much of it stops depends on its shape.
part of routes

fn Mains.without_relief_lines(self) -> Mains {
  // A line that's one pipe stops as a whole. If its drains counted, even a dry one could make it
  // seem overloaded, and turn it against the main's overflow.
  var mains = @without_drains_on(@whole_relief_pipes())

  // Any line that's left, such as one with a drain on a branch, stops a square at a time from its
  // top down. Its drains still count.
  loop {
    turning = @shortest.pipes.filter(square => mains.is_top_that_turns(square))
    if turning.is_empty() { return mains }
    for square in turning { mains.ranks[square] = none }
  }
}

// `excess` is a main's overload without the water of the line that might relieve it. It needs that
// line unless it has another way with room for all of the excess.
fn Mains.needs_relief(self, main: Square, excess: Int) -> Bool {
  excess > 0 and not @has_way(main, width: excess, overload: -excess)
}

// The top's other way has to be wide enough for its water, and the easier even with that.
fn Mains.is_top_that_turns(self, square: Square) -> Bool {
  if not @has(square) or not @is_top(square) { return false }
  carried = @carried_by(square)
  @shortest.ways[square].any(main => {
    excess = @overload_at(main) - carried
    @needs_relief(main, excess) and @has_way(square, width: carried, overload: excess - carried)
  })
}

// The pipes on one side of a main, and how they run while their own drains count.
data Side {
  // The main's square that they're joined to.
  joint: Square,
  pipes: Set<Square>,
  hardest: Rank?,
  // Each of them whose water runs into the main, with its liters a second.
  into_main: List<(Square, Size)>,
}

fn Mains.whole_relief_pipes(self) -> Set<Square> {
  var relief = Set<Square>()
  for joint in @shortest.pipes {
    if @overload_at(joint) <= 0 or grid.is_by_creek(joint) { continue }
    for side in @drained_pipes_beside(joint) {
      alone = @without_drains_on(side.pipes)
      if @needs_relief(joint, alone.overload_at(joint)) and side.can_relieve(alone) {
        relief.add_all(side.pipes)
      }
    }
  }

  relief
}

// `alone` has the mains as they are without this side's drains.
fn Side.can_relieve(self, alone: Mains) -> Bool {
  main = alone.ranks[@joint] else return false

  // Two lines that are joined at their tops could each be the other's relief, so the harder has it.
  if alone.is_top(@joint) and @hardest is some(own) and own >= main { return false }

  // Its own water has to get to its own outfall, or if it has none, to an easier main.
  has_outfall = @pipes.any(square => grid.is_by_creek(square))
  overload = if has_outfall { free_outfall.overload } else { main.overload - 1 }
  @into_main.all(((square, width)) => alone.has_way(square, width, overload))
}

// A side is all that's joined to the main here, short of the main's own way on to the creek.
fn Mains.drained_pipes_beside(self, joint: Square) -> List<Side> {
  trunk = spread(joint, square => copy @shortest.ways[square])
  var sides = List<Side>()
  for start in joined_to(@layout, joint) {
    if trunk.has(start) { continue }
    pipes = spread(start, square => joined_to(@layout, square).filter(next => not trunk.has(next)))
    if @is_one_drained_pipe(pipes) { sides.push(@side_of(joint, pipes)) }
  }

  sides
}

fn Mains.side_of(self, joint: Square, take pipes: Set<Square>) -> Side {
  hardest = pipes.filter_map(square => @ranks[square]).max()
  into_main = pipes.keys()
    .filter(square => @has(square) and @shortest.ways[square].any(next => not pipes.has(next)))
    .map(square => (square, @carried_by(square)))

  Side { joint, pipes, hardest, into_main }
}

fn Mains.is_one_drained_pipe(self, pipes: Set<Square>) -> Bool {
  outfalls = pipes.keys().filter(square => grid.is_by_creek(square) and @has(square))
  are_side_by_side(outfalls)
    and pipes.any(square => @is_draining[square])
    and not @has_drain_on_branch(pipes)
}

// Outfalls with no gap between them reach the creek in just one place.
fn are_side_by_side(outfalls: [Square]) -> Bool {
  columns = outfalls.map(square => grid.column_of(square))
  east_ends = columns.count(column => not columns.has(column + 1))
  east_ends <= 1
}

// A branch comes to an end short of the creek. They're peeled away from their ends inward.
fn Mains.has_drain_on_branch(self, pipes: Set<Square>) -> Bool {
  var peeled = Set<Square>()
  loop {
    ends = pipes.filter(square => {
      not peeled.has(square)
        and not grid.is_by_creek(square)
        and joined_to(@layout, square).count(next => not peeled.has(next)) < 2
    })

    if ends.is_empty() { return false }
    if ends.any(square => @is_draining[square]) { return true }
    peeled.add_all(ends)
  }
}

// The start, and all that can be got to from there by such steps.
fn spread(start: Square, steps: fn(Square) -> List<Square>) -> Set<Square> {
  var found = Set.of([start]), waiting: List<Square> = [start]
  while waiting.pop() is some(square) {
    for next in steps(square) {
      if found.has(next) { continue }
      found.add(next)
      waiting.push(next)
    }
  }

  found
}
