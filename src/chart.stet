// The whole run from left to right: the rain, and the depth at the cursor in both neighborhoods.
import extra/tui { Frame, Style }
import ./floods { period_count }
import ./grid { Square }
import ./labels { gauge }
import ./palette { Rgb }
import ./storm { Storm }
import ./study { Study }
import ./window

const track = palette.paving.toward(palette.black, 45)

// The heaviest rain in each period, so that a short burst isn't missed.
fn heaviest_rates(design: Storm) -> List<Size> {
  var rates = List.filled(period_count, Size(0))
  for tick in 0..design.run_ticks() by grid.ticks_per_minute {
    first = floods.period_of(tick, design.run_ticks())
    last = floods.period_of(tick + grid.ticks_per_minute - 1, design.run_ticks())
    for period in first..=last { rates[period] = max(rates[period], design.rate_at(tick)) }
  }

  rates
}

fn draw_bars(edit frame: Frame, row: Int, values: [Size], top: Size, ink: Rgb, label: Str) {
  var bars = ""
  for value in values { bars.push_char(gauge(value, top)) }
  frame.put(0, row, bars.pad_end(period_count), ink.on(track))
  frame.put(period_count + 1, row, label, Style { color: ink.color() })
}

pub fn draw(study: Study, cursor: Square) -> Frame {
  var frame = Frame.new((window.columns, 3))
  rates = heaviest_rates(study.storm)
  heaviest = rates.max() else 0
  draw_bars(edit frame, 0, rates, heaviest, palette.idle, "rain, up to {heaviest} mm/h")

  yours = study.your_floods.depths_mm(cursor)
  untouched = study.untouched_floods.depths_mm(cursor)

  // The two share a scale, on which a wet street doesn't look like a flood.
  top = max((yours + untouched).max() else 0, floods.flood_mm)
  draw_bars(edit frame, 1, yours, top, palette.flowing, "depth here, yours")
  draw_bars(edit frame, 2, untouched, top, palette.warning, "depth here, untouched")
  frame
}

test "a burst of one minute shows in the chart" {
  rates = heaviest_rates(Storm.of([0, 0, 90, 0, 10], 1))
  expect rates.max() == 90 and rates.has(10) and rates.last() == 0
}
