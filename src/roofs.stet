// Each building's gutters take all of its rain to one downspout.
import ./grid { Square }
import ./layout { Layout }
import ./pools { Place }
import ./water { Water }

// A roof sheds a tenth of its water in each tick.
const shedding_ticks = 10

pub data Downspout { roofs: List<Square>, onto: Place }

// The lowest ground beside the building. One that covers the whole map has only the creek.
fn downspout_place(layout: Layout, building: [Square]) -> Place {
  beside = building.flat_map(roof => grid.neighbors(roof)).filter(next => not layout.is_roof(next))
  lowest = beside.min_by(square => layout.plots[square].height) else return :creek
  :surface(lowest)
}

pub fn downspouts(layout: Layout) -> List<Downspout> {
  layout.buildings().map(roofs => Downspout { roofs, onto: downspout_place(layout, roofs) })
}

pub fn shed(edit water: Water, spouts: [Downspout]) {
  for spout in spouts {
    for roof in spout.roofs {
      water.move(:surface(roof), spout.onto, water.liters.surface[roof].ceil_div(shedding_ticks))
    }
  }
}
