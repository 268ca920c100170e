import ./layout { Pipe }
import ./plans { Patch, mirror, mirrored }

// The pipes are drawn on a patch by the creek. Most squares have one, so that there are many loops.
const patch = Patch { columns: 6, rows: 6 }

type Spot = bare | sealed(layout.PipeSize) | narrow | wide | drain(layout.PipeSize)
type Spots = [Spot; 6 * 6]

fn laid_out(spots: Spots) -> Layout {
  var plan = Layout.empty()
  for index, square in patch.squares() {
    plan.plots[square].pipe = match spots[index] {
      :bare => none
      :sealed(size) => Pipe { size }
      :narrow => Pipe { size: 1 }
      :wide => Pipe { size: 9 }
      :drain(size) => Pipe { size, opening: :drain }
    }

    // No two heights are the same, since a dead end has to choose between equally low squares.
    plan.plots[square].height = index
  }

  plan
}

// How many squares each pipe is from an outfall, where `onward` has the pipes that it may go to.
fn steps_to_creek(plan: Layout, onward: fn(Square) -> List<Square>) -> List<Int?> {
  piped = Routes.new(plan).pipes
  var steps = List<Int?>()
  steps.grow_to(square_count, none)
  for distance in 0..piped.size {
    for square in piped {
      is_next = if distance == 0 {
        grid.is_by_creek(square)
      } else {
        steps[square] is none and onward(square).any(next => steps[next] == distance - 1)
      }

      if is_next { steps[square] = distance }
    }
  }

  steps
}

test "a layout's mirror image has the mirror image of its routes" (spots: Spots) {
  plan = laid_out(spots)
  (routes, opposite) = (Routes.new(plan), Routes.new(mirrored(plan)))
  for square in routes.pipes {
    expect routes.ways[square].map(mirror).sorted() == opposite.ways[mirror(square)].sorted()
  }
}

test "no way goes round in a circle, or ends short of the creek if the pipes reach it" (
  spots: Spots,
) {
  plan = laid_out(spots)
  routes = Routes.new(plan)
  shortest = steps_to_creek(plan, square => grid.neighbors(square))

  // This follows every way at once. One that's longer than there are pipes has met itself.
  var reached = copy routes.pipes
  for _ in routes.pipes {
    for square in reached {
      if routes.ways[square].is_empty() { expect (shortest[square] else 0) == 0 }
    }

    reached = Set.of(reached.flat_map(square => routes.ways[square])).keys()
  }

  expect reached.is_empty()
}

test "a lone drain's water has a way that's as short as any" (spots: Spots, index: u8) {
  var plan = laid_out(spots)
  for edit plot in plan.plots { plot.pipe = plot.pipe.map(pipe => Pipe { size: pipe.size }) }
  drain = patch.squares()[Int(index) % spots.size]
  plan.plots[drain].pipe = Pipe { size: 9, opening: :drain }
  routes = Routes.new(plan)
  expect steps_to_creek(plan, square => routes.ways[square])[drain]
    == steps_to_creek(plan, square => grid.neighbors(square))[drain]
}

test "every drain keeps a shortest way while nothing can be overloaded" (spots: Spots) {
  var plan = laid_out(spots), drains = List<Square>()
  for square, edit plot in plan.plots {
    if plot.pipe is none { continue }

    // Size 9 carries all that nine drains take.
    is_drain = plot.has(:drain) and drains.size < 9
    plot.pipe = Pipe { size: 9, opening: if is_drain { :drain } else { :sealed } }
    if is_drain { drains.push(square) }
  }

  routes = Routes.new(plan)
  taken = steps_to_creek(plan, square => routes.ways[square])
  shortest = steps_to_creek(plan, square => grid.neighbors(square))
  for drain in drains { expect taken[drain] == shortest[drain] }
}
