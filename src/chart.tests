import ./sample { low_corner }
import ./scenes

// The bars in the row that has this label, in eighths of a cell.
fn bars_of(chart: Frame, label: Str) -> List<Int> {
  shown = chart.text()
  line = shown.lines().first_where(each => each.ends_with(label)) else panic("no {label} row")
  heights = " ▁▂▃▄▅▆▇█".char_list()
  line.char_list()[..period_count].map(bar => heights.find(bar) else panic("{bar} isn't a bar"))
}

fn eighths(liters: Int, top_mm: Int) -> Int {
  mm = liters / 25
  if mm == 0 { 0 } else { 1 + mm * 7 / top_mm }
}

test "each row of depths is its own neighborhood's, on one scale" {
  var study = scenes.before_storm()
  var yours = List.filled(period_count, 0), untouched = List.filled(period_count, 0)
  while not study.is_over() {
    period = study.tick * period_count / 2000
    study.step()
    yours[period] = max(yours[period], study.yours.water.liters.surface[low_corner])
    untouched[period] = max(untouched[period], study.untouched.water.liters.surface[low_corner])
  }

  chart = draw(study, low_corner)
  top_mm = (untouched.max() else 0) / 25
  expect bars_of(chart, "depth here, yours") == yours.map(liters => eighths(liters, top_mm))
  expect bars_of(chart, "depth here, untouched") == untouched.map(liters => eighths(liters, top_mm))
  expect bars_of(chart, "depth here, yours").max() != bars_of(chart, "depth here, untouched").max()
}

test "a street that's only wet has low bars" {
  chart = draw(scenes.receding(), grid.square_at(0, 0))
  expect bars_of(chart, "depth here, untouched").max() == 1
}

test "the rain's bars are the storm's" {
  chart = draw(scenes.before_storm(), low_corner)

  // A bar of the storm is 2.4 columns wide, and a column that two share has the heavier.
  raining = [1, 1, 2, 2, 4, 4, 4, 6, 6, 8, 8, 8, 5, 5, 5, 2, 2, 1, 1, 1]
  expect bars_of(chart, "rain, up to 90 mm/h") == raining + List.filled(28, 0)
}
