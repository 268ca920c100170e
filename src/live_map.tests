import ./sample { low_corner }
import ./scenes { Look, is_more_violet, is_violet }

type Side = yours | untouched

fn Side.of(self, study: Study) -> read Run {
  if self is :yours { study.yours } else { study.untouched }
}

fn looks(study: Study, side: Side) -> List<Look> { scenes.squares_on(draw(study, side.of(study))) }

// Dye shows from 2 parts in a thousand.
fn is_dyed(run: Run, place: Place) -> Bool {
  run.water.liters.at(place) > 0 and run.dye.ml.at(place) >= 2 * run.water.liters.at(place)
}

test "water on the ground is tinted violet just where it has dye" {
  (study, side) = (scenes.receding(), each(Side.all))
  run = side.of(study)
  (dyed, plain) = (looks(study, side), looks(scenes.without_dye(study), side))
  expect is_more_violet(dyed[low_corner].style.background, plain[low_corner].style.background)
  for square, plot in study.layout().plots {
    if plot.cover is :roof { continue }
    (color, clear) = (dyed[square].style.background, plain[square].style.background)
    film = if plot.cover is :lawn { 75 } else { 5 }
    if run.water.liters.surface[square] > film and is_dyed(run, :surface(square)) {
      expect is_more_violet(color, clear)
    } else {
      expect color == clear
    }
  }
}

test "roofs, pipes and fixes are violet just where they have dye" {
  (study, side) = (scenes.receding(), each(Side.all))
  (run, shown) = (side.of(study), looks(study, side))
  expect is_violet(shown[grid.square_at(17, 12)].style.color)
  for square, plot in study.layout().plots {
    style = shown[square].style
    if plot.cover is :roof {
      expect is_violet(style.background) == study.dyed.has(square)
      expect shown[square].marks == if study.dyed.has(square) { "▓▓" } else { "░░" }
    } else if run.model.fixes.on[square] is not none {
      expect is_violet(style.color) == is_dyed(run, :store(square))
    } else if plot.pipe is not none and not shown[square].marks.starts_with("◉") {
      expect is_violet(style.color) == is_dyed(run, :pipe(square))
    }
  }
}

fn outfall_color(study: Study) -> tui.Color {
  creek = draw(study, study.yours).runs()[grid.rows]
  (creek.first_where(part => part.text == "≈≈≈") else panic("no outfall")).style.background
}

test "dye tints the water that comes out into the creek" {
  study = scenes.receding()
  expect is_more_violet(outfall_color(study), outfall_color(scenes.without_dye(study)))
}

test "more dye is more violet, at any depth" {
  depth_mm = each(0, 2, 9, 24, 49, 50, 300)
  colors = [0, 2, 5, 10, 25, 60, 200].map(dye => palette.paving.under_water(depth_mm, dye).color())
  for at in 1..colors.size { expect is_more_violet(colors[at], colors[at - 1]) }
  expect is_violet(palette.paving.under_water(depth_mm, 1000).color())
}

test "waves mark the floods, heavy lines the full pipes, and ◉ the manholes that spill" {
  var study = scenes.before_storm()
  study.advance(25 * grid.ticks_per_minute)
  side = each(Side.all)
  (run, shown) = (side.of(study), looks(study, side))
  for square, plot in study.layout().plots {
    if plot.cover is :roof or run.model.fixes.on[square] is not none { continue }
    marks = shown[square].marks
    pipe = plot.pipe else {
      has_waves = marks.contains("~") or marks.contains("≈")
      expect has_waves == (run.water.liters.surface[square] >= 1250)
      continue
    }

    is_full = run.water.liters.pipes[square] == plot.pipe_volume()
    spills = run.water.moves.any(move => move.from is :pipe(_) and move.to == :surface(square))
    match pipe.opening {
      :sealed => expect "┃━┗┏┣┛┻┓┫┳╋".char_list().has(marks.char_list()[0]) == is_full
      :drain => expect marks.starts_with("#")
      :manhole => expect marks.starts_with(if spills { "◉" } else { "○" })
    }
  }
}

test "clear water is colored by its depth, and a pipe by whether it's full" {
  var study = scenes.without_dye(scenes.before_storm())
  study.advance(each(10, 25) * grid.ticks_per_minute)
  (run, shown) = (study.untouched, looks(study, :untouched))
  for square, plot in study.layout().plots {
    (style, liters) = (shown[square].style, run.water.liters.surface[square])
    if plot.cover is :paving and liters > 5 {
      expect style.background == palette.paving.under_water((liters - 5) / 25, 0).color()
    }

    if plot.has(:sealed) {
      is_full = run.water.liters.pipes[square] == plot.pipe_volume()
      expect (style.color == palette.warning.color()) == is_full
    }
  }
}
