// Barrels, gardens and tanks: what the residents add to hold water back.
import ./grid { Square, liters_per_mm, square_count }
import ./layout { Cover, Layout }
import ./water { Water }

pub table Fix | liters: Size | title: Str {
  barrel      | 400          | "Barrel"
  garden      | 5_000        | "Garden"
  tank        | 15_000       | "Tank"
}

const garden_soak_mm_per_hour = 100
const tank_release_liters_per_second = 2

// The most that runs into a garden or a tank from the ground on its square.
const intake_liters_per_second = 50

pub data Fixes { on: [Fix?; square_count] = [none; square_count] }

// The sizes as NOTES.md gives them, written apart from the table so that claims can check it.
pub spec fn rated_liters(fix: Fix?) -> Int {
  match fix {
    some(:barrel) => 400
    some(:garden) => 5_000
    some(:tank) => 15_000
    none => 0
  }
}

pub fn Fix.suits(self, cover: Cover) -> Bool { (self is :barrel) == (cover is :roof) }

pub fn Fixes.suited_to(self, layout: Layout) -> Fixes {
  var kept = Fixes {}
  for square, built in @on {
    if built is some(fix) and fix.suits(layout.plots[square].cover) { kept.on[square] = fix }
  }

  kept
}

pub fn Fixes.capacity_at(self, square: Square) -> Size { @on[square]?.liters else 0 }

pub fn Fixes.room_at(self, water: Water, square: Square) -> Size {
  @capacity_at(square) - water.liters.stores[square]
}

pub fn Fixes.count(self, fix: Fix) -> Size { @on.count(each => each == fix) }

// Gardens and tanks take the water that reaches them. A garden soaks it away, and a tank lets it
// into the pipe on its square while that's under half full.
pub fn Fixes.work(self, edit water: Water, tick: Size) {
  claim water.left_no_pipe_since(old water)

  soak = grid.share_of_hour(garden_soak_mm_per_hour * liters_per_mm, tick)
  for square, built in @on {
    fix = built else continue
    match fix {
      :barrel => {}
      :garden => {
        @take_in(edit water, square)
        water.move(:store(square), :soil, soak)
      }
      :tank => {
        @take_in(edit water, square)
        if water.room_in_pipe(square) * 2 > water.pipe_volumes[square] {
          release = tank_release_liters_per_second * grid.seconds_per_tick
          water.move(:store(square), :pipe(square), release)
        }
      }
    }
  }
}

fn Fixes.take_in(self, edit water: Water, square: Square) {
  intake = intake_liters_per_second * grid.seconds_per_tick
  water.move(:surface(square), :store(square), min(intake, @room_at(water, square)))
}
