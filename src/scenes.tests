// A study and a way to read colors, for the tests of what's drawn.
import extra/tui { Frame, Style }
import ./grid { square_at }
import ./sample { low_corner }
import ./studies { started }
import ./study { Study }

pub const large_roof = square_at(20, 1)
pub const house = square_at(14, 6)
pub const garden = square_at(19, 2)

// The sample just before a cloudburst. The large roof and a house are dyed. Yours has a garden by
// the large roof and two tanks at the corner, so the two will differ in all but their rain.
pub fn before_storm() -> Study {
  layout = sample.neighborhood()
  dyed = layout.building_at(large_roof) + layout.building_at(house)
  var study = started(tanks: [low_corner, square_at(16, 10)], dyed: dyed)
  study.set_fix(garden, :garden)
  study
}

// Both floods are past their peaks by then, but haven't drained.
pub const receding_tick = 45 * grid.ticks_per_minute

pub fn receding() -> Study {
  var study = before_storm()
  study.advance(receding_tick)
  study
}

// A square's two cells, and the style of the first.
pub data Look { marks: Text, style: Style }

// Every square of the map that begins at this column and row.
pub fn squares_on(frame: Frame, left: Size = 0, top: Size = 0) -> List<Look> {
  var looks = List<Look>()
  for line in frame.runs()[top..][..grid.rows] {
    var cells = List<(Char, Style)>()
    for run in line {
      for mark in run.text.chars { cells.push((mark, run.style)) }
    }

    for pair in cells[left..][..2 * grid.columns].chunks(2) {
      looks.push(Look { marks: "{pair[0].0}{pair[1].0}", style: pair[0].1 })
    }
  }

  looks
}

// The same water, with no roof dyed.
pub fn without_dye(study: Study) -> Study {
  var plain = Study.new(study.layout(), study.fixes(), study.storm, [])
  plain.advance(study.tick)
  plain
}

// Violet is the only color here that has more red and more blue than green.
pub fn is_violet(color: tui.Color) -> Bool {
  color is :rgb(red, green, blue) and blue > red > green
}

pub fn is_more_violet(color: tui.Color, than: tui.Color) -> Bool {
  (:rgb(red, _, blue), :rgb(other_red, _, other_blue)) = (color, than) else return false
  red > other_red and blue > other_blue
}
