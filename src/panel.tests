import ./grid { square_count }
import ./sample { low_corner }
import ./scenes

// One neighborhood's peaks, as a test that looks after each tick finds them.
type Watcher { liters: List<Size> = List.filled(square_count, Size(0)), corner_ml: Size = 0 }

fn Watcher.look(edit self, run: Run) {
  for square, liters in run.water.liters.surface {
    if liters <= @liters[square] { continue }
    @liters[square] = liters
    if square == low_corner { @corner_ml = run.dye.ml.surface[square] }
  }
}

fn in_tenths(tenths: Int, unit: Str) -> Text { "{tenths / 10}.{tenths % 10}{unit}" }

// What a column should say with the cursor on the low corner, from the liters alone.
fn expected_column(run: Run, seen: Watcher) -> List<(Text, Text)> {
  liters = run.water.liters
  var flooded_ml = 0
  for square, standing in liters.surface {
    if standing >= 1250 { flooded_ml += run.dye.ml.surface[square] }
  }

  [
    ("Rained", run.water.rained.with_commas()),
    ("Stored", (run.water.rained - liters.soaked - liters.discharged).with_commas()),
    ("Soaked", liters.soaked.with_commas()),
    ("Discharged", liters.discharged.with_commas()),
    ("Dyed", (run.water.rained / square_count * 12).with_commas()),
    (" in floods", (flooded_ml / 1000).with_commas()),
    ("Deepest", in_tenths((seen.liters.max() else 0) / 25, " cm")),
    ("Flooded", "{(25 * seen.liters.count(peak => peak >= 1250)).with_commas()} m²"),
    ("Depth", in_tenths(liters.surface[low_corner] / 25, " cm")),
    ("Peak", in_tenths(seen.liters[low_corner] / 25, " cm")),
    (" violet", in_tenths(seen.corner_ml / seen.liters[low_corner], "%")),
  ]
}

// The Yours and the Untouched of a row.
fn row_of(study: Study, cursor: Square, label: Str) -> (Text, Text) {
  shown = draw(study, cursor).text()
  line = shown.lines().first_where(each => each.starts_with(label)) else panic("no {label} row")
  cells = line.char_list().map(cell => "{cell}")
  (cells[10..20].join("").trim(), cells[20..].join("").trim())
}

test "each column has its own neighborhood's numbers" {
  var study = scenes.before_storm(), yours = Watcher {}, untouched = Watcher {}
  for _ in 0..scenes.receding_tick {
    study.step()
    yours.look(study.yours)
    untouched.look(study.untouched)
  }

  expect draw(study, low_corner).text().starts_with("Liters         Yours  Untouched")
  right_column = expected_column(study.untouched, untouched)
  for row, (label, left) in expected_column(study.yours, yours) {
    right = right_column[row].1
    expect row_of(study, low_corner, label) == (left, right)

    // A row that was the same on both sides couldn't show a mix-up.
    expect (left == right) == (label == "Rained" or label == "Dyed")
  }
}

test "once the flood has drained, no dye is in floods, and its peak keeps its share" {
  var study = scenes.receding()
  at_peak = row_of(study, low_corner, " violet")
  expect row_of(study, low_corner, " in floods").1 != "0"
  study.advance(study.storm.run_ticks())

  // The streets are still wet with it.
  expect study.untouched.dye.ml.surface.sum() > 1000
  expect row_of(study, low_corner, " in floods") == ("0", "0")
  expect row_of(study, low_corner, " violet") == at_peak
}

test "a pipe's row has its capacity, and how full it is in each neighborhood" {
  var study = scenes.before_storm()
  study.advance(11 * grid.ticks_per_minute)
  outfall = grid.square_at(17, 14)
  yours = study.yours.water.liters.pipes[outfall] * 100 / 120
  untouched = study.untouched.water.liters.pipes[outfall] * 100 / 120
  expect yours < untouched < 100
  expect row_of(study, outfall, "40 L/s") == ("{yours}% full", "{untouched}% full")
}

test "a fix's row has what yours holds" {
  shown = draw(scenes.receding(), low_corner).text()
  expect shown.contains("Tank holds 15,000 of 15,000 L")
}

test violet_share {
  Puddle {}                                     => "-"
  Puddle { liters: 2000, violet_ml: 0 }         => "-"
  Puddle { liters: 2000, violet_ml: 1999 }      => "<0.1%"
  Puddle { liters: 2000, violet_ml: 2000 }      => "0.1%"
  Puddle { liters: 2000, violet_ml: 250_000 }   => "12.5%"
  Puddle { liters: 2000, violet_ml: 2_000_000 } => "100.0%"
}
