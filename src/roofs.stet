// Each building's gutters take all of its rain to one downspout.
import ./fixes { Fixes }
import ./grid { Square }
import ./layout { Layout }
import ./pools { Place }
import ./water { Water, liters_into }

// A roof sheds a tenth of its water in each tick.
const shedding_ticks = 10

pub data Downspout { roofs: List<Square>, onto: Place } where onto is :surface(_) | :creek

// A garden or a tank beside the building, or else the lowest ground there. A building that covers
// the whole map has only the creek.
fn downspout_place(layout: Layout, fixes: Fixes, building: [Square]) -> Place {
  beside = building.flat_map(roof => grid.neighbors(roof)).filter(next => not layout.is_roof(next))
  best = beside.min_by(square => (fixes.on[square] is none, layout.plots[square].height))
  if best is some(square) { :surface(square) } else { :creek }
}

pub fn downspouts(layout: Layout, fixes: Fixes) -> List<Downspout> {
  claim every spout in result { layout.are_roofs(spout.roofs) }

  layout.buildings().map(roofs => Downspout { roofs, onto: downspout_place(layout, fixes, roofs) })
}

// A roof's barrel fills before any of its water reaches the downspout.
pub fn shed(edit water: Water, spouts: [Downspout], fixes: Fixes) {
  claim every square: Square {
    liters_into(water.moves, :pipe(square)) == liters_into(old water.moves, :pipe(square))
  }

  for spout in spouts {
    for roof in spout.roofs {
      liters = water.liters.surface[roof].ceil_div(shedding_ticks)
      caught = min(liters, fixes.room_at(water, roof))
      water.move(:surface(roof), :store(roof), caught)
      water.move(:surface(roof), spout.onto, liters - caught)
    }
  }
}
