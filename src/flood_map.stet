// Maps of the deepest that each square has been, in centimeters.
import extra/tui { Frame }
import ./floods { Floods }
import ./grid { Square, square_count }
import ./map_frame { MapFrame, checkered, cover_color, fix_mark }
import ./palette
import ./study { Study }

// A square has room for two characters.
fn label(cm: Size) -> Text {
  if cm > 99 { "++" } else { "{cm}".pad_start(2) }
}

// Where a number leaves no room for its sign, it's lower.
fn change_label(rise_cm: Int) -> Text {
  match rise_cm {
    -99..=-10 => "{-rise_cm}"
    -9..=-1 => "{rise_cm}"
    0..=9 => "+{rise_cm}"
    else => if rise_cm > 0 { "++" } else { "--" }
  }
}

fn faded_map(study: Study, cursor: Square?) -> MapFrame {
  var map = MapFrame.new(cursor, study.tick)
  for square, plot in study.layout().plots {
    color = if study.dyed.has(square) { palette.violet } else { cover_color(plot.cover) }
    style = color.on(color.toward(palette.black, 40))
    if plot.cover is :roof { map.put_roof(square, style) } else { map.put(square, "  ", style) }
  }

  map
}

pub fn draw_peaks(study: Study, record: Floods, cursor: Square? = none) -> Frame {
  var map = faded_map(study, cursor)
  for square, peak in record.peaks {
    if peak.depth_mm() < 10 { continue }
    cover = cover_color(study.layout().plots[square].cover)
    color = cover.under_water(peak.depth_mm(), peak.violet_per_mille())
    map.put(square, label(peak.depth_mm() / 10), checkered(square, color))
  }

  map.finish()
}

pub fn draw_change(study: Study, cursor: Square? = none) -> Frame {
  var map = faded_map(study, cursor)
  for square in 0..square_count {
    rise_mm =
      study.your_floods.peaks[square].depth_mm() - study.untouched_floods.peaks[square].depth_mm()
    cm = rise_mm.abs() / 10
    if cm > 0 {
      color = if rise_mm > 0 { palette.worse } else { palette.better }
      style = checkered(square, palette.paving.toward(color, min(45 + 5 * cm, 100)))
      map.put(square, change_label(rise_mm / 10), style)
    } else if study.fixes().on[square] is some(fix) {
      map.put(square, "{fix_mark(fix)} ", palette.white.on(palette.tank))
    }
  }

  map.finish()
}
