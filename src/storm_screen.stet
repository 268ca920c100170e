// The storm as a bar chart, for designing it.
import extra/tui { Frame, Style }
import ./grid
import ./labels { clock, gauge }
import ./palette
import ./storm { Bar, Storm }
import ./window

const chart_rows = 15
const axis_width = 6
const bar_width = 3
const bars_per_label = 4

// The mm/h that each row stands for.
fn row_rate(design: Storm) -> Size {
  if design.rates.any(rate => rate > 150) { 20 } else { 10 }
}

fn draw_bar(edit frame: Frame, design: Storm, bar: Bar, is_selected: Bool) {
  column = axis_width + bar * bar_width
  style = Style {
    color: if is_selected { palette.warning.color() } else { palette.shallows.color() },
  }

  for level in 0..chart_rows {
    part = max(design.rates[bar] - level * row_rate(design), 0)
    frame.put(column, chart_rows - level, "{gauge(part, row_rate(design))}".repeat(2), style)
  }

  frame.put(column, chart_rows + 1, if is_selected { "▲▲" } else { "──" }, style)
  if bar % bars_per_label == 0 {
    frame.put(column, chart_rows + 2, clock(bar * design.bar_minutes), Style { dim: true })
  }
}

pub fn draw(design: Storm, selected: Bar) -> Frame {
  var frame = Frame.new((window.columns, chart_rows + 5))
  frame.put(0, 0, "Design a storm, in mm of rain an hour", Style { bold: true })
  for level in 3..=chart_rows by 3 {
    frame.put(0, chart_rows + 1 - level, "{level * row_rate(design)} ▔".pad_start(5), Style {
      dim: true,
    })
  }

  for bar in 0..storm.bar_count { draw_bar(edit frame, design, bar, bar == selected) }

  start = selected * design.bar_minutes
  span = "From {clock(start)} to {clock(start + design.bar_minutes)}"
  frame.put(axis_width, chart_rows + 3, "{span}, {design.rates[selected]} mm/h", Style {
    color: palette.warning.color(),
  })

  per_square = design.total_liters_per_square()
  tenths_mm = per_square * 10 / grid.liters_per_mm
  liters = (per_square * grid.square_count).with_commas()
  total = "In all, {tenths_mm / 10}.{tenths_mm % 10} mm over {clock(design.rain_minutes())}, or {liters} L"
  frame.put(axis_width, chart_rows + 4, total, Style {})
  frame
}
