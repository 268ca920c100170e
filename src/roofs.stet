// Each building's gutters take all of its rain to the lowest places beside it.
import ./fixes { Fixes }
import ./grid { Square, square_count }
import ./layout { Layout }
import ./pools { Place }
import ./turns { StopId, Turns }
import ./water { Water }

// A roof sheds a tenth of its water in each tick.
const shedding_ticks = 10

// Somewhere that a building's water comes down. A stop's squares are equally low, and share it.
pub type Stop =
  | fixes(List<Square>)   // gardens and tanks, which take what they have room for
  | ground(List<Square>)  // takes all that's left
  | creek                 // for a building that covers the whole map

// The water goes to each stop in turn.
pub data Downspout { roofs: List<Square>, stops: List<Stop> }

// The gardens and tanks beside the building from the lowest up, and then the lowest of them, or
// else the lowest ground there.
fn downspout(layout: Layout, fixes: Fixes, roofs: [Square]) -> Downspout {
  beside = Set.of(roofs.flat_map(roof => grid.neighbors(roof)))
    .keys()
    .filter(next => not layout.is_roof(next))

  with_fixes = lowest_first(layout, beside.filter(square => fixes.on[square] is not none))
  lowest = with_fixes.first() else lowest_first(layout, beside).first()
  var stops = with_fixes.map(squares => Stop.fixes(squares))
  stops.push(if lowest is some(squares) { :ground(squares) } else { :creek })
  Downspout { roofs, stops }
}

// Groups the squares by their height.
fn lowest_first(layout: Layout, squares: [Square]) -> List<List<Square>> {
  squares
    .sorted_by(square => layout.plots[square].height)
    .chunks_by(square => layout.plots[square].height)
    .map(group => copy group)
}

pub fn downspouts(layout: Layout, fixes: Fixes) -> List<Downspout> {
  claim every spout in result { layout.are_roofs(spout.roofs) }

  layout.buildings().map(roofs => downspout(layout, fixes, roofs))
}

pub fn shed(edit water: Water, edit turns: Turns, spouts: [Downspout], fixes: Fixes) {
  claim water.entered_no_pipe_since(old water)

  in_fixes = room_for_each_building(water, spouts, fixes)
  var shedding = List<Size>(), rooms = List<Size>()
  for number, spout in spouts {
    invariant water.entered_no_pipe_since(old water)

    shedding.clear()
    for roof in spout.roofs { shedding.push(past_barrel(edit water, fixes, roof)) }
    for position, stop in spout.stops {
      invariant water.entered_no_pipe_since(old water)

      left = shedding.sum()
      if left == 0 { break }
      id = StopId { downspout: number, stop: position }
      stop.measure(edit rooms, in_fixes, left)
      turns.deal(id, edit shedding, edit rooms, portion => {
        invariant water.entered_no_pipe_since(old water)

        water.move(:surface(spout.roofs[portion.roof]), stop.place(portion.square), portion.liters)
      })
    }
  }
}

// Lists how much of what's `left` each of a stop's squares can take. The creek counts as one
// square.
fn Stop.measure(self, edit rooms: List<Size>, in_fixes: [Size; square_count], left: Size) {
  rooms.clear()
  match self {
    :fixes(squares) => for square in squares { rooms.push(in_fixes[square]) }
    :ground(squares) => rooms.grow_to(squares.size, left)
    :creek => rooms.push(left)
  }
}

fn Stop.place(self, position: Size) -> Place {
  match self {
    :fixes(squares) | :ground(squares) => :surface(squares[position])
    :creek => :creek
  }
}

// A roof's barrel fills first. Returns the rest of this tick's water, which is still on the roof.
fn past_barrel(edit water: Water, fixes: Fixes, roof: Square) -> Size {
  claim water.entered_no_pipe_since(old water)

  liters = water.liters.surface[roof].ceil_div(shedding_ticks)
  caught = min(liters, fixes.room_at(water, roof))
  water.move(:surface(roof), :store(roof), caught)
  liters - caught
}

// The buildings beside a garden or a tank have equal parts of its room. The water that's already on
// the square counts. A full garden soaks a little away in each tick, so otherwise it would always
// have room, and would get the whole building's water.
fn room_for_each_building(water: Water, spouts: [Downspout], fixes: Fixes) -> [Size; square_count] {
  var rooms: [Size; square_count] = [0; square_count]
  for square, buildings in buildings_beside_fixes(spouts) {
    if buildings == 0 { continue }
    room = max(fixes.room_at(water, square) - water.liters.surface[square], 0)
    rooms[square] = room / buildings
  }

  rooms
}

fn buildings_beside_fixes(spouts: [Downspout]) -> [Size; square_count] {
  var buildings: [Size; square_count] = [0; square_count]
  for spout in spouts {
    for stop in spout.stops {
      :fixes(squares) = stop else continue
      for square in squares { buildings[square] += 1 }
    }
  }

  buildings
}
