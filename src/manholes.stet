// How high the manholes may spill.
import ./grid { Square, square_count }
import ./layout { Layout }
import ./sewer { Junction, Sewer }
import ./water { Water }

// For each pipe, the lowest level of any drain at or upstream of it, which is that drain's ground
// and the water standing on it. A manhole spills no higher.
pub type Heads = [Int; square_count]

// A head starts here, and each drain upstream can only lower it.
const unlimited = Int.max_value()

pub fn heads_in(sewer: Sewer, layout: Layout, standing: [Size; square_count]) -> Heads {
  claim are_low_enough(sewer, result, layout, standing)

  var heads: Heads = [unlimited; square_count]
  for square, plot in layout.plots {
    if plot.has(:drain) { heads[square] = plot.ground_level() + standing[square] }
  }

  spec at_drains = heads
  for tier, junctions in reverse sewer.junctions_by_tier {
    invariant every square: Square { heads[square] <= at_drains[square] }

    // A junction's tier is before its feeders', so the tiers that are done stay that way.
    invariant every done in sewer.junctions_by_tier[tier..] { never_rise(heads, done) }

    spec before = heads
    for at, junction in junctions {
      invariant never_rise(heads, junctions[..at])
      invariant every square: Square {
        heads[square] <= before[square]
          and ((sewer.tier_of[square] else 0) <= tier or heads[square] == before[square])
      }

      for feeder in junction.feeders {
        heads[junction.square] = min(heads[junction.square], heads[feeder])
      }
    }
  }

  proof heads_fall(sewer, heads, square_count)
  heads
}

// Since heads never rise from one pipe to the next, they don't over any number of steps.
proof fn heads_fall(sewer: Sewer, heads: Heads, steps: Int) {
  require every junctions in sewer.junctions_by_tier { never_rise(heads, junctions) }
  claim every from: Square, to: Square {
    if sewer.leads(from, to, steps) { heads[to] <= heads[from] }
  }

  if steps > 0 { heads_fall(sewer, heads, steps - 1) }
}

// No pipe's head is above the water on a drain upstream of it.
pub spec fn are_low_enough(
  sewer: Sewer,
  heads: Heads,
  layout: Layout,
  standing: [Size; square_count],
) -> Bool {
  every drain: Square, square: Square {
    if layout.plots[drain].pipe?.opening == :drain and sewer.leads(drain, square, square_count) {
      heads[square] <= 25 * layout.plots[drain].height + standing[drain]
    }
  }
}

spec fn never_rise(heads: Heads, junctions: [Junction]) -> Bool {
  every junction in junctions {
    every feeder in junction.feeders { heads[junction.square] <= heads[feeder] }
  }
}

// This much more on the manhole's square leaves it no higher than the water on any drain upstream.
// It shares no helper with the code, so that it can check them.
pub spec fn may_spill(
  sewer: Sewer,
  layout: Layout,
  water: Water,
  manhole: Square,
  liters: Int,
) -> Bool {
  every drain: Square {
    if layout.plots[drain].pipe?.opening == :drain and sewer.leads(drain, manhole, square_count) {
      25 * layout.plots[manhole].height + water.liters.surface[manhole] + liters
        <= 25 * layout.plots[drain].height + water.liters.surface[drain]
    }
  }
}
