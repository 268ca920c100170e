// Maps of the deepest that each square has been, in centimeters.
import extra/tui { Frame }
import ./floods { Floods }
import ./grid { Square, square_count }
import ./live_map
import ./palette { Rgb }
import ./study { Study }
import ./window

// A square has room for two characters.
fn label(cm: Size) -> Text {
  if cm > 99 { "++" } else { "{cm}".pad_start(2) }
}

// Where a number leaves no room for its sign, it's lower.
fn change_label(rise_cm: Int) -> Text {
  match rise_cm {
    -99..=-10 => "{-rise_cm}"
    -9..=-1 => "{rise_cm}"
    0..=9 => "+{rise_cm}"
    else => if rise_cm > 0 { "++" } else { "--" }
  }
}

fn faded_map(study: Study) -> Frame {
  var frame = Frame.new((window.map_width, window.map_height))
  for square, plot in study.layout().plots {
    color = if study.dyed.has(square) { palette.violet } else { live_map.cover_color(plot.cover) }
    background = color.toward(palette.black, 40)
    live_map.put(
      edit frame,
      square,
      if plot.cover is :roof { "░░" } else { "  " },
      color.on(background),
    )
  }

  live_map.draw_creek(edit frame, study.tick)
  frame
}

// Alternate squares are shaded, so that numbers side by side can be told apart.
pub fn put_number(edit frame: Frame, square: Square, text: Str, color: Rgb) {
  is_shaded = (grid.column_of(square) + grid.row_of(square)) % 2 == 0
  background = color.toward(palette.black, if is_shaded { 28 } else { 0 })
  live_map.put(edit frame, square, text, palette.white.on(background))
}

pub fn draw_peaks(study: Study, record: Floods) -> Frame {
  var frame = faded_map(study)
  for square, peak in record.peaks {
    if peak.depth_mm() < 10 { continue }
    cover = live_map.cover_color(study.layout().plots[square].cover)
    color = cover.under_water(peak.depth_mm(), peak.violet_per_mille())
    put_number(edit frame, square, label(peak.depth_mm() / 10), color)
  }

  frame
}

pub fn draw_change(study: Study) -> Frame {
  var frame = faded_map(study)
  for square in 0..square_count {
    rise_mm =
      study.your_floods.peaks[square].depth_mm() - study.untouched_floods.peaks[square].depth_mm()
    cm = rise_mm.abs() / 10
    if cm > 0 {
      color = if rise_mm > 0 { palette.worse } else { palette.better }
      text = change_label(rise_mm / 10)
      put_number(edit frame, square, text, palette.paving.toward(color, min(45 + 5 * cm, 100)))
    } else if study.fixes().on[square] is some(fix) {
      live_map.put(edit frame, square, "{live_map.fix_mark(fix)} ", palette.white.on(palette.tank))
    }
  }

  frame
}
