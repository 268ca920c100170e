// Deals a building's water round squares that tie for it. They take turns from tick to tick, so
// that odd liters favor none of them.

// A stop on a downspout, by the positions of both in their lists.
pub data StopId { downspout: Size, stop: Size }

// Liters for one of a building's roofs to pour on one of a stop's squares, again by position.
pub data Portion { roof: Size, square: Size, liters: Size }

// Where a stop carries on from. The roofs take turns too, to go first, so that one's dye doesn't
// all go to the same square.
data Rota { queue: List<Size> = [], first_roof: Size = 0 }

pub type Turns { rotas: Map<StopId, Rota> = Map() }

pub fn Turns.new() -> Turns { Turns {} }

// Shares what each roof is `shedding` equally among a stop's squares, as far as they have room.
// What they can't take is left in `shedding`.
pub fn Turns.deal(
  edit self,
  stop: StopId,
  edit shedding: [Size],
  edit rooms: [Size],
  pour: fn(Portion),
) {
  if rooms.size > 1 {
    edit rota = @rotas.get_or_insert(stop, Rota {})

    // A fix that's added or removed can change how many squares tie. They then queue afresh.
    if rota.queue.size != rooms.size { rota.queue = List.filled_by(rooms.size, square => square) }
    rota.deal(edit shedding, edit rooms, pour)
    rota.first_roof += 1
  } else {
    // With no tie, no turn is used up.
    var rota = Rota { queue: [0], first_roof: @rotas.get(stop)?.first_roof else 0 }
    rota.deal(edit shedding, edit rooms, pour)
  }
}

fn Rota.deal(edit self, edit shedding: [Size], edit rooms: [Size], pour: fn(Portion)) {
  for count in 0..shedding.size {
    roof = (@first_roof + count) % shedding.size
    while shedding[roof] > 0 and rooms.any(room => room > 0) {
      @deal_round(roof, edit shedding[roof], edit rooms, pour)
    }
  }
}

// Offers each square that has room an equal part of a roof's liters. If there are too few to go
// round, the first in the queue get one each.
fn Rota.deal_round(edit self, roof: Size, edit left: Size, edit rooms: [Size], pour: fn(Portion)) {
  with_room = rooms.count(room => room > 0)
  share = max(left / with_room, 1)
  for _ in 0..min(with_room, left) {
    square = @next_with_room(rooms)
    liters = min(share, rooms[square])
    pour(Portion { roof, square, liters })
    left -= liters
    rooms[square] -= liters
  }
}

// That square then goes to the back of the queue.
fn Rota.next_with_room(edit self, rooms: [Size]) -> Size {
  place = @queue.find_where(square => rooms[square] > 0) else panic("one has room")
  next = @queue.remove(place)
  @queue.push(next)
  next
}
