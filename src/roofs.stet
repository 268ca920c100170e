// Each building's gutters take all of its rain to the lowest places beside it.
import ./fixes { Fixes }
import ./grid { Square, square_count }
import ./layout { Layout }
import ./water { Turns, Water, liters_into }

// A roof sheds a tenth of its water in each tick.
const shedding_ticks = 10

// The water fills the groups of gardens and tanks in `by_way_of` in turn, and the rest goes `onto`
// these squares. The squares of a group are equally low, and share it. A building that covers the
// whole map has none, and sheds into the creek.
pub data Downspout { roofs: List<Square>, by_way_of: List<List<Square>> = [], onto: List<Square> }

// The gardens and tanks beside the building from the lowest up, and then the lowest of them, or
// else the lowest ground there.
fn downspout(layout: Layout, fixes: Fixes, roofs: [Square]) -> Downspout {
  beside = Set.of(roofs.flat_map(roof => grid.neighbors(roof)))
    .keys()
    .filter(next => not layout.is_roof(next))

  by_way_of = lowest_first(layout, beside.filter(square => fixes.on[square] is not none))
  onto = by_way_of.first() else lowest_first(layout, beside).first() else []
  Downspout { roofs, by_way_of, onto }
}

// Groups the squares by their height.
fn lowest_first(layout: Layout, squares: [Square]) -> List<List<Square>> {
  squares
    .sorted_by(square => layout.plots[square].height)
    .chunks_by(square => layout.plots[square].height)
    .map(group => copy group)
}

pub fn downspouts(layout: Layout, fixes: Fixes) -> List<Downspout> {
  claim every spout in result { layout.are_roofs(spout.roofs) }

  layout.buildings().map(roofs => downspout(layout, fixes, roofs))
}

// A roof's barrel fills before any of its water reaches the downspout.
pub fn shed(edit water: Water, spouts: [Downspout], fixes: Fixes) {
  claim every square: Square {
    liters_into(water.moves, :pipe(square)) == liters_into(old water.moves, :pipe(square))
  }

  rooms = room_for_each_building(water, spouts, fixes)
  var shedding = List<Size>()
  for spout in spouts {
    shedding.clear()
    for roof in spout.roofs {
      liters = water.liters.surface[roof].ceil_div(shedding_ticks)
      caught = min(liters, fixes.room_at(water, roof))
      water.move(:surface(roof), :store(roof), caught)
      shedding.push(liters - caught)
    }

    for at, group in spout.by_way_of {
      spout.pour(edit water, edit shedding, at, group, square => rooms[square])
    }

    rest = shedding.sum()
    spout.pour(edit water, edit shedding, spout.by_way_of.size, spout.onto, _ => rest)
    if spout.onto.is_empty() {
      for at, roof in spout.roofs { water.move(:surface(roof), :creek, shedding[at]) }
    }
  }
}

// The buildings beside a garden or a tank have equal parts of its room. The water that's already on
// the square counts. A full garden soaks a little away in each tick, so otherwise it would always
// have room, and would get the whole building's water.
fn room_for_each_building(water: Water, spouts: [Downspout], fixes: Fixes) -> [Size; square_count] {
  var buildings = [0; square_count], rooms: [Size; square_count] = [0; square_count]
  for spout in spouts {
    for group in spout.by_way_of {
      for square in group {
        buildings[square] += 1
        rooms[square] =
          max(fixes.room_at(water, square) - water.liters.surface[square], 0) / buildings[square]
      }
    }
  }

  rooms
}

// Deals what each roof is still `shedding` round a group of squares, as far as they have room.
fn Downspout.pour(
  self,
  edit water: Water,
  edit shedding: [Size],
  group_number: Size,
  group: [Square],
  room: fn(Square) -> Size,
) {
  if group.is_empty() or shedding.sum() == 0 { return }
  key = (@roofs[0], group_number)
  var turns = copy water.turns.get(key) else Turns {}
  if turns.queue.size != group.size { turns.queue = List.filled_by(group.size, index => index) }
  var rooms = group.map(room)
  for count in 0..@roofs.size {
    at = (turns.roof + count) % @roofs.size
    while shedding[at] > 0 {
      with_room = rooms.count(liters => liters > 0)
      if with_room == 0 { break }
      share = max(shedding[at] / with_room, 1)
      for _ in 0..min(with_room, shedding[at]) {
        place = turns.queue.find_where(index => rooms[index] > 0) else panic("one has room")
        next = turns.queue.remove(place)
        turns.queue.push(next)
        poured = min(share, rooms[next])
        water.move(:surface(@roofs[at]), :surface(group[next]), poured)
        shedding[at] -= poured
        rooms[next] -= poured
      }
    }
  }

  turns.roof += 1
  if group.size > 1 { water.turns[key] = turns }
}
