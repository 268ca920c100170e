// Water on the ground, which soaks into lawns and runs downhill around the buildings.
import ./grid { Direction, Square, liters_per_mm, square_count }
import ./layout { Cover, Layout }
import ./pools { Place }
import ./water { Water }

const lawn_soak_mm_per_hour = 15

// What clings to a square and never runs off it.
table film_liters(cover: Cover) -> Size {
  :lawn            => 3 * liters_per_mm
  :paving or :roof => 5
}

table roughness(cover: Cover) -> Int {
  :lawn            => 900
  :paving or :roof => 200
}

pub fn loose_liters(cover: Cover, liters: Size) -> Size { max(liters - film_liters(cover), 0) }

// The height of the water's surface, in liters on a square.
pub fn level(layout: Layout, water: Water, square: Square) -> Int {
  layout.plots[square].ground_level() + water.liters.surface[square]
}

// Where water on the street may go. This shares no helper with the code, so that it can check them.
pub spec fn may_leave_street(
  layout: Layout,
  water: Water,
  from: Square,
  to: Place,
  liters: Int,
) -> Bool {
  plot = layout.plots[from]
  left = water.liters.surface[from] - liters
  leaves_film = left >= if plot.cover is :lawn { 75 } else { 5 }
  match to {
    // It runs to the ground beside it, and doesn't pile up there higher than what it leaves.
    :surface(next) => share_a_side(from, next)
      and layout.plots[next].cover is not :roof
      and leaves_film
      and 25 * layout.plots[next].height + water.liters.surface[next] + liters
        <= 25 * plot.height + left

    // The creek is at the height of 0, and only along the south edge.
    :creek => from / 24 == 14 and leaves_film and liters <= 25 * plot.height + left
    :pipe(under) => under == from and plot.pipe?.opening == :drain and liters <= 3 * 25
    :store(on) => on == from and liters <= 3 * 50
    :soil => plot.cover is :lawn
    :backlog(_) => false
  }
}

pub spec fn share_a_side(a: Int, b: Int) -> Bool {
  (a / 24 - b / 24).abs() + (a % 24 - b % 24).abs() == 1
}

// The liters that run off a square in one tick, toward a level that's `drop` lower. As in Manning's
// formula, speed goes with the root of the slope.
fn runoff(cover: Cover, loose: Size, drop: Size) -> Size {
  flow = (loose * drop.isqrt()).ceil_div(roughness(cover))
  min(min(flow, loose), drop / 2)
}

// Water that runs from a square to the one beside it, or else to the creek.
data Stream { from: Square, to: Square?, drop: Size, liters: Size }

// Streams that all run at once, with their totals for each square.
type Streams {
  all: List<Stream> = [],
  out_of: [Size; square_count] = [0; square_count],
  into: [Size; square_count] = [0; square_count],
}
  claim every square: Square {
    @out_of[square] == leaving(@all, square) and @into[square] == reaching(@all, square)
  }

spec fn leaving(streams: [Stream], square: Square) -> Int {
  claim result >= 0

  streams.sum(stream => if stream.from == square { stream.liters } else { 0 })
}

spec fn reaching(streams: [Stream], square: Square) -> Int {
  claim result >= 0

  streams.sum(stream => if stream.to == square { stream.liters } else { 0 })
}

// The stream is between open ground and what's beside it, and has the drop that's there.
spec fn Stream.suits(self, layout: Layout, water: Water) -> Bool {
  top = 25 * layout.plots[@from].height + water.liters.surface[@from]
  match @to {
    some(to) => share_a_side(@from, to)
      and layout.plots[to].cover is not :roof
      and @drop == top - 25 * layout.plots[to].height - water.liters.surface[to]
    none => @from / 24 == 14 and @drop == top
  }
}

fn Streams.new() -> Streams {
  var streams = Streams {}
  streams.all.reserve(2 * square_count)
  streams
}

fn Streams.add(edit self, stream: Stream) {
  if stream.liters == 0 { return }
  @all.push(stream)
  @out_of[stream.from] += stream.liters
  if stream.to is some(to) { @into[to] += stream.liters }
}

// How much of a stream's drop is used up by all that leaves its top and all that reaches its foot.
fn Streams.leveling(self, stream: Stream) -> Size {
  @out_of[stream.from] + if stream.to is some(to) { @into[to] } else { stream.liters }
}

// Each stream as it would be if there were no others.
fn lone_streams(layout: Layout, water: Water) -> Streams {
  claim every stream in result.all { stream.suits(layout, water) }

  var streams = Streams.new()
  for from, plot in layout.plots {
    loose = loose_liters(plot.cover, water.liters.surface[from])
    if plot.cover is :roof or loose == 0 { continue }
    for side in Direction.all {
      to = grid.neighbor(from, side)
      foot = match to {
        some(next) if not layout.is_roof(next) => level(layout, water, next)
        none if side is :south => 0
        else => continue
      }

      drop = level(layout, water, from) - foot
      if drop > 0 {
        streams.add(Stream { from, to, drop, liters: runoff(plot.cover, loose, drop) })
      }
    }
  }

  streams
}

// Streams that want more water than a square has, or more drop, each get the same fraction of what
// they want. That's rounded down, so an odd liter waits, and favors no side.
fn shared_out(layout: Layout, water: Water, lone: Streams) -> Streams {
  proved require every stream in lone.all { stream.suits(layout, water) }
  claim every stream in result.all { stream.suits(layout, water) }
  claim every square: Square {
    result.out_of[square] <= loose_liters(layout.plots[square].cover, water.liters.surface[square])
  }

  var streams = Streams.new()
  for at, stream in lone.all {
    invariant every square: Square {
      streams.out_of[square] <= leaving(lone.all[..at], square)
        and streams.out_of[square] * lone.out_of[square]
          <= leaving(lone.all[..at], square)
            * loose_liters(layout.plots[square].cover, water.liters.surface[square])
    }

    loose = loose_liters(layout.plots[stream.from].cover, water.liters.surface[stream.from])
    by_water = fraction(stream.liters, loose, lone.out_of[stream.from])
    by_drop = fraction(stream.liters, stream.drop, lone.leveling(stream))
    streams.add(Stream { ..stream, liters: min(by_water, by_drop) })
  }

  streams
}

fn fraction(liters: Size, available: Size, wanted: Size) -> Size {
  if wanted <= available { liters } else { liters * available / wanted }
}

// All of the streams are worked out before any water moves. So none crosses two squares in a tick,
// past a drain, and it makes no difference how the squares are numbered.
pub fn run_downhill(edit water: Water, layout: Layout) {
  claim water.left_no_pipe_since(old water)

  streams = shared_out(layout, water, lone_streams(layout, water))
  for at, stream in streams.all {
    invariant every square: Square {
      -leaving(streams.all[..at], square)
        <= water.liters.surface[square] - (old water).liters.surface[square]
        <= reaching(streams.all[..at], square)
    }

    // A gentle stream only gets the drop that's left by the steeper ones at its ends.
    by_others = streams.leveling(stream) - 2 * stream.liters
    liters = min(stream.liters, max(stream.drop - by_others, 0) / 2)
    foot: Place = if stream.to is some(to) { :surface(to) } else { :creek }
    prove leaving(streams.all[..at], stream.from) + stream.liters <= streams.out_of[stream.from]
    prove if stream.to is some(to) {
      reaching(streams.all[..at], to) + stream.liters <= streams.into[to]
    }

    prove liters == 0 or may_leave_street(layout, water, stream.from, foot, liters)
    spec before = water.liters
    water.move(:surface(stream.from), foot, liters)
    prove every square: Square {
      (if stream.from == square { -stream.liters } else { 0 })
        <= water.liters.at(:surface(square)) - before.at(:surface(square))
        <= if stream.to == square { stream.liters } else { 0 }
    }
  }
}

pub fn soak_lawns(edit water: Water, layout: Layout, tick: Size) {
  claim water.left_no_pipe_since(old water)

  liters = grid.share_of_hour(lawn_soak_mm_per_hour * liters_per_mm, tick)
  for square in 0..square_count {
    if layout.plots[square].cover is :lawn { water.move(:surface(square), :soil, liters) }
  }
}
