// The numbers beside the map, for both neighborhoods.
import extra/tui { Frame, Style }
import ./dye { ml_per_liter }
import ./floods { Floods, Puddle }
import ./grid { Square }
import ./labels { centimeters, describe }
import ./layout
import ./palette
import ./run { Run }
import ./study { Study }
import ./window

// There's room for the largest storm's liters, which are 64,800,000.
const number_width = 10

const violet = Style { color: palette.pale_violet.color() }

fn violet_share(puddle: Puddle) -> Text {
  if puddle.violet_ml == 0 { return "-" }
  per_mille = puddle.violet_per_mille()
  if per_mille == 0 { "<0.1%" } else { "{per_mille / 10}.{per_mille % 10}%" }
}

fn violet_in_floods_liters(run: Run) -> Int {
  var ml = 0
  for square in 0..grid.square_count {
    puddle = floods.puddle_at(run, square)
    if puddle.is_flood() { ml += puddle.violet_ml }
  }

  ml / ml_per_liter
}

fn compare(
  edit frame: Frame,
  row: Int,
  study: Study,
  label: Str,
  value: fn(Run, Floods) -> Text,
  style: Style = Style {},
) {
  yours = value(study.yours, study.your_floods).pad_start(number_width)
  untouched = value(study.untouched, study.untouched_floods).pad_start(number_width)
  frame.put(0, row, "{label.pad_end(10)}{yours} {untouched}", style)
}

pub fn draw(study: Study, cursor: Square) -> Frame {
  var frame = Frame.new((window.panel_width, window.panel_height))
  frame.put(0, 0, "Liters         Yours  Untouched", Style { bold: true })
  compare(edit frame, 1, study, "Rained", (run, _) => run.water.rained.with_commas())
  compare(edit frame, 2, study, "Stored", (run, _) => run.water.liters.stored().with_commas())
  compare(edit frame, 3, study, "Soaked", (run, _) => run.water.liters.soaked.with_commas())
  compare(edit frame, 4, study, "Discharged", (run, _) => run.water.liters.discharged.with_commas())
  compare(
    edit frame,
    5,
    study,
    "Dyed",
    (run, _) => (run.dye.released_ml / ml_per_liter).with_commas(),
    violet,
  )
  compare(
    edit frame,
    6,
    study,
    " in floods",
    (run, _) => violet_in_floods_liters(run).with_commas(),
    violet,
  )

  compare(edit frame, 8, study, "Deepest", (_, record) => centimeters(record.deepest_mm()))
  compare(edit frame, 9, study, "Flooded", (_, record) => "{record.area_m2().with_commas()} m²")

  draw_square(edit frame, 11, study, cursor)
  frame
}

fn draw_square(edit frame: Frame, top: Int, study: Study, square: Square) {
  plot = study.layout().plots[square]
  frame.put(0, top, "Here: {describe(plot)}", Style { bold: true })
  compare(
    edit frame,
    top + 1,
    study,
    "Depth",
    (run, _) => centimeters(floods.puddle_at(run, square).depth_mm()),
  )
  compare(
    edit frame,
    top + 2,
    study,
    "Peak",
    (_, record) => centimeters(record.peaks[square].depth_mm()),
  )
  compare(
    edit frame,
    top + 3,
    study,
    " violet",
    (_, record) => violet_share(record.peaks[square]),
    violet,
  )

  if plot.pipe is some(pipe) {
    capacity = layout.liters_per_second(pipe.size)
    compare(edit frame, top + 4, study, "{capacity} L/s", (run, _) => {
      if run.water.room_in_pipe(square) == 0 { return "pipe full" }
      "{run.water.liters.pipes[square] * 100 / plot.pipe_volume()}% full"
    })
  }

  if study.fixes().on[square] is some(fix) {
    held = study.yours.water.liters.stores[square].with_commas()
    frame.put(0, top + 5, "{fix.title} holds {held} of {fix.liters.with_commas()} L", Style {})
  }
}
