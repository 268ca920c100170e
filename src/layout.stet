// The neighborhood as it's built: the ground, what covers it and the pipes under it.
import ./grid { Square, liters_per_mm, square_count }

pub const max_height = 9_990
pub const drain_liters_per_second = 25

pub type Height = Int where 0 <= it <= max_height  // in millimeters above the creek's bank
pub type PipeSize = Int where 1 <= it <= 9

pub type Cover = lawn | paving | roof

// A drain lets water from the street into its pipe, and a manhole lets it back out.
pub type Opening = sealed | drain | manhole

pub data Pipe { size: PipeSize, opening: Opening = :sealed }

pub data Plot { cover: Cover = :lawn, height: Height = 0, pipe: Pipe? = none }

pub data Layout { plots: [Plot; square_count] }

const capacities: [Size; 9] = [10, 20, 30, 40, 60, 80, 120, 160, 240]

// The sizes as NOTES.md gives them, written apart from the code's list so that claims can check it.
pub spec fn rated_liters_per_second(pipe: Pipe?) -> Int {
  match pipe?.size else 0 {
    1 => 10
    2 => 20
    3 => 30
    4 => 40
    5 => 60
    6 => 80
    7 => 120
    8 => 160
    9 => 240
    else => 0
  }
}

pub fn liters_per_second(size: PipeSize) -> Size {
  claim result == rated_liters_per_second(Pipe { size })

  capacities[size - 1]
}

// In liters a second.
pub fn Plot.pipe_capacity(self) -> Size {
  if @pipe is some(pipe) { liters_per_second(pipe.size) } else { 0 }
}

// A pipe holds one tick's flow, so a full one is running at its capacity unless it's blocked.
pub fn Plot.pipe_volume(self) -> Size {
  claim result == 3 * rated_liters_per_second(@pipe)

  @pipe_capacity() * grid.seconds_per_tick
}

// The height as liters on a square, so that adding the water there gives the water's level.
pub fn Plot.ground_level(self) -> Size { @height * liters_per_mm }

pub fn Plot.has(self, opening: Opening) -> Bool { @pipe is some(pipe) and pipe.opening == opening }

pub fn Layout.is_roof(self, square: Square) -> Bool { @plots[square].cover is :roof }

pub spec fn Layout.are_roofs(self, squares: [Square]) -> Bool {
  every square in squares { @plots[square].cover is :roof }
}

// This square's pipe has this size, and the opening that it had. Nothing else differs.
pub spec fn Layout.is_resized_from(self, before: Layout, square: Square, size: PipeSize) -> Bool {
  before.plots[square].pipe is some(pipe) and every each: Square {
    @plots[each]
      == if each == square {
        Plot { ..before.plots[each], pipe: Pipe { size, opening: pipe.opening } }
      } else {
        before.plots[each]
      }
  }
}

// A lawn that slopes evenly down to the creek.
pub fn Layout.empty() -> Layout {
  claim every square: Square { result.plots[square].pipe is none }

  var layout = Layout { plots: [Plot {}; square_count] }
  for square in 0..square_count {
    layout.plots[square].height = 300 + 50 * (grid.rows - 1 - grid.row_of(square))
  }

  layout
}

// The roof squares that are joined to this one, side to side.
pub fn Layout.building_at(self, start: Square) -> List<Square> {
  require @is_roof(start)

  claim @are_roofs(result)

  var building: List<Square> = [start], visited = 0
  while visited < building.size {
    for next in grid.neighbors(building[visited]) {
      if @is_roof(next) { building.push_unique(next) }
    }

    visited += 1
  }

  building
}

pub fn Layout.buildings(self) -> List<List<Square>> {
  claim every building in result { @are_roofs(building) }

  var buildings = List<List<Square>>()
  for square in 0..square_count {
    if @is_roof(square) and not buildings.any(building => building.has(square)) {
      buildings.push(@building_at(square))
    }
  }

  buildings
}
