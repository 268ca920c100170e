// A study and a way to read colors, for the tests of what's drawn.
import extra/tui { Frame, Style }
import ./fixes { Fixes }
import ./grid { Square, square_at }
import ./sample { low_corner }
import ./storm { Preset }
import ./study { Study }

pub const large_roof = square_at(20, 1)
pub const house = square_at(14, 6)
pub const garden = square_at(19, 2)

// The sample just before a cloudburst. The large roof and a house are dyed. Yours has a garden by
// the large roof and two tanks at the corner, so the two will differ in all but their rain.
pub fn before_storm() -> Study {
  layout = sample.neighborhood()
  dyed = layout.building_at(large_roof) + layout.building_at(house)
  var study = Study.new(layout, Fixes {}, Preset.cloudburst.storm(), dyed)
  study.set_fix(garden, :garden)
  for square in [low_corner, square_at(16, 10)] { study.set_fix(square, :tank) }
  study
}

// Both floods are past their peaks by then, but haven't drained.
pub const receding_tick = 45 * grid.ticks_per_minute

pub fn receding() -> Study {
  var study = before_storm()
  study.advance(receding_tick)
  study
}

// The two cells that a map has for a square, and the style of the first.
pub fn square_on(map: Frame, square: Square) -> (Text, Style) {
  var cells = List<(Char, Style)>()
  for run in map.runs()[grid.row_of(square)] {
    for mark in run.text.chars { cells.push((mark, run.style)) }
  }

  at = 2 * grid.column_of(square)
  ("{cells[at].0}{cells[at + 1].0}", cells[at].1)
}
