// Water on the ground, which soaks into lawns and runs downhill around the buildings.
import ./grid { Square, columns, liters_per_mm, rows, square_count }
import ./layout { Cover, Layout }
import ./pools { Place }
import ./water { Water }

const lawn_soak_mm_per_hour = 15

// What clings to a square and never runs off it.
table film_liters(cover: Cover) -> Size {
  :lawn            => 3 * liters_per_mm
  :paving or :roof => 5
}

table roughness(cover: Cover) -> Int {
  :lawn            => 900
  :paving or :roof => 200
}

pub fn loose_liters(cover: Cover, liters: Size) -> Size { max(liters - film_liters(cover), 0) }

// The height of the water's surface, in liters on a square.
pub fn level(layout: Layout, water: Water, square: Square) -> Int {
  layout.plots[square].ground_level() + water.liters.surface[square]
}

// Where water on the street may go. This shares no helper with the code, so that it can check them.
pub spec fn may_leave_street(
  layout: Layout,
  water: Water,
  from: Square,
  to: Place,
  liters: Int,
) -> Bool {
  plot = layout.plots[from]
  left = water.liters.surface[from] - liters
  leaves_film = left >= if plot.cover is :lawn { 75 } else { 5 }
  match to {
    // It runs to the ground beside it, and doesn't pile up there higher than what it leaves.
    :surface(next) => share_a_side(from, next)
      and layout.plots[next].cover is not :roof
      and leaves_film
      and 25 * layout.plots[next].height + water.liters.surface[next] + liters
        <= 25 * plot.height + left

    // The creek is at the height of 0, and only along the south edge.
    :creek => from / 24 == 14 and leaves_film and liters <= 25 * plot.height + left
    :pipe(under) => under == from and plot.pipe?.opening == :drain and liters <= 3 * 25
    :store(on) => on == from and liters <= 3 * 50
    :soil => plot.cover is :lawn
    :backlog(_) => false
  }
}

pub spec fn share_a_side(a: Int, b: Int) -> Bool {
  (a / 24 - b / 24).abs() + (a % 24 - b % 24).abs() == 1
}

// The liters that run off a square in one tick, toward a level that's `drop` lower. As in Manning's
// formula, speed goes with the root of the slope.
fn runoff(cover: Cover, liters: Size, drop: Int) -> Size {
  loose = loose_liters(cover, liters)
  if loose == 0 or drop <= 0 { return 0 }
  flow = (loose * drop.isqrt()).ceil_div(roughness(cover))
  min(min(flow, loose), drop / 2)
}

fn run_toward(edit water: Water, layout: Layout, from: Square, to: Square) {
  require from != to

  // Water only runs to a lower level, and never piles up there higher than where it came from.
  claim water.liters.surface[from] <= (old water).liters.surface[from]
  claim water.liters.surface[to] == (old water).liters.surface[to]
    or level(layout, water, to) <= level(layout, water, from)
  claim water.rained == old water.rained

  drop = level(layout, water, from) - level(layout, water, to)
  liters = runoff(layout.plots[from].cover, water.liters.surface[from], drop)
  water.move(:surface(from), :surface(to), liters)
}

fn run_between(edit water: Water, layout: Layout, a: Square, b: Square) {
  claim water.left_no_pipe_since(old water)

  if layout.is_roof(a) or layout.is_roof(b) { return }
  if level(layout, water, a) > level(layout, water, b) {
    run_toward(edit water, layout, a, b)
  } else {
    run_toward(edit water, layout, b, a)
  }
}

pub fn run_downhill(edit water: Water, layout: Layout) {
  claim water.left_no_pipe_since(old water)

  // Taking every other pair keeps water from crossing the whole map in one sweep, which would make
  // it run faster to the south and east.
  for parity in 0..2 {
    for row in 0..rows {
      for column in parity..columns - 1 by 2 {
        run_between(
          edit water,
          layout,
          grid.square_at(column, row),
          grid.square_at(column + 1, row),
        )
      }
    }

    for row in parity..rows - 1 by 2 {
      for column in 0..columns {
        run_between(
          edit water,
          layout,
          grid.square_at(column, row),
          grid.square_at(column, row + 1),
        )
      }
    }
  }

  for column in 0..columns {
    square = grid.square_at(column, rows - 1)
    if layout.is_roof(square) { continue }
    drop = level(layout, water, square)
    liters = runoff(layout.plots[square].cover, water.liters.surface[square], drop)
    water.move(:surface(square), :creek, liters)
  }
}

pub fn soak_lawns(edit water: Water, layout: Layout, tick: Size) {
  claim water.left_no_pipe_since(old water)

  liters = grid.share_of_hour(lawn_soak_mm_per_hour * liters_per_mm, tick)
  for square in 0..square_count {
    if layout.plots[square].cover is :lawn { water.move(:surface(square), :soil, liters) }
  }
}
