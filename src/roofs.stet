// Each building's gutters take all of its rain to one downspout.
import ./fixes { Fixes }
import ./grid { Square }
import ./layout { Layout }
import ./pools { Place }
import ./water { Water, liters_into }

// A roof sheds a tenth of its water in each tick.
const shedding_ticks = 10

// The water fills the gardens and tanks in `by_way_of` in turn, and the rest goes to `onto`.
pub data Downspout { roofs: List<Square>, by_way_of: List<Square> = [], onto: Place }
  where onto is :surface(_) | :creek

// The gardens and tanks beside the building from the lowest up, and then the lowest of them, or
// else the lowest ground there. A building that covers the whole map has only the creek.
fn downspout(layout: Layout, fixes: Fixes, roofs: [Square]) -> Downspout {
  beside = roofs
    .flat_map(roof => grid.neighbors(roof))
    .filter(next => not layout.is_roof(next))
    .sorted_by(square => layout.plots[square].height)

  by_way_of = beside.filter(square => fixes.on[square] is not none)
  lowest = by_way_of.first() else beside.first()
  Downspout {
    roofs,
    by_way_of,
    onto: if lowest is some(square) { :surface(square) } else { :creek },
  }
}

pub fn downspouts(layout: Layout, fixes: Fixes) -> List<Downspout> {
  claim every spout in result { layout.are_roofs(spout.roofs) }

  layout.buildings().map(roofs => downspout(layout, fixes, roofs))
}

// A roof's barrel fills before any of its water reaches the downspout.
pub fn shed(edit water: Water, spouts: [Downspout], fixes: Fixes) {
  claim every square: Square {
    liters_into(water.moves, :pipe(square)) == liters_into(old water.moves, :pipe(square))
  }

  for spout in spouts {
    for roof in spout.roofs {
      liters = water.liters.surface[roof].ceil_div(shedding_ticks)
      caught = min(liters, fixes.room_at(water, roof))
      water.move(:surface(roof), :store(roof), caught)
      var left = liters - caught
      for square in spout.by_way_of {
        poured = min(left, room_to_shed(water, fixes, square))
        water.move(:surface(roof), :surface(square), poured)
        left -= poured
      }

      water.move(:surface(roof), spout.onto, left)
    }
  }
}

// The water that's already on the square counts. A full garden soaks a little away in each tick, so
// otherwise it would always have room, and would get the whole building's water.
fn room_to_shed(water: Water, fixes: Fixes, square: Square) -> Size {
  max(fixes.room_at(water, square) - water.liters.surface[square], 0)
}
