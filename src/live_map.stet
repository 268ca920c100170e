// The neighborhood as it is now. Each square is two cells: its background is the ground and the
// water on it, and its marks are the pipes and fixes.
import extra/tui { Frame, Style }
import ./floods
import ./grid { Direction, Square, square_count }
import ./ground
import ./labels { gauge }
import ./layout { Layout, Pipe }
import ./map_frame { MapFrame, cover_color, fix_mark }
import ./palette { Rgb }
import ./pools { Place }
import ./run { Run }
import ./study { Study }

// These are indexed by the sides that are joined: 1 for north, 2 east, 4 south and 8 west.
const pipe_marks = "·│─└││┌├─┘─┴┐┤┬┼".char_list()
const full_pipe_marks = "•┃━┗┃┃┏┣━┛━┻┓┫┳╋".char_list()

pub fn draw(study: Study, run: Run, cursor: Square? = none) -> Frame {
  var map = MapFrame.new(cursor, study.tick)
  for square in 0..square_count { draw_square(edit map, study, run, square) }
  draw_outfalls(edit map, run)
  map.finish()
}

fn draw_square(edit map: MapFrame, study: Study, run: Run, square: Square) {
  plot = run.model.layout.plots[square]
  background = background_at(study, run, square)
  is_dyed = study.dyed.has(square)
  if run.model.fixes.on[square] is some(fix) {
    contents = gauge(run.water.liters.stores[square], fix.liters)
    is_violet = has_dye(run, :store(square)) and not is_dyed
    ink = if is_violet { palette.pale_violet } else { palette.white }
    map.put(square, "{fix_mark(fix)}{contents}", Style { ..ink.on(background), bold: true })
  } else if plot.cover is :roof {
    map.put_roof(square, background.toward(palette.white, 22).on(background), is_dyed)
  } else if plot.pipe is some(pipe) {
    (marks, style) = pipe_picture(run, square, pipe, background)
    map.put(square, marks, style)
  } else {
    style = background.toward(palette.white, 35).on(background)
    map.put(square, ground_marks(study, run, square), style)
  }
}

fn background_at(study: Study, run: Run, square: Square) -> Rgb {
  cover = run.model.layout.plots[square].cover
  if cover is :roof {
    return if study.dyed.has(square) { palette.violet } else { palette.roof }
  }

  fix = run.model.fixes.on[square]
  dry = if fix == :garden {
    palette.garden
  } else if fix == :tank {
    palette.tank
  } else {
    cover_color(cover)
  }

  loose = ground.loose_liters(cover, run.water.liters.surface[square])
  if loose == 0 { return dry }
  dry.under_water(loose / grid.liters_per_mm, run.dye_per_mille(:surface(square)))
}

fn has_dye(run: Run, place: Place) -> Bool { palette.dye_strength(run.dye_per_mille(place)) > 0 }

fn ground_marks(study: Study, run: Run, square: Square) -> Str {
  puddle = floods.puddle_at(run, square)
  ripple = (square + grid.row_of(square) + study.tick / 8) % 2 == 0
  if puddle.depth_mm() >= 3 * floods.flood_mm {
    return if ripple { "≈~" } else { "≈≈" }
  }

  if puddle.is_flood() {
    return if ripple { "~ " } else { " ~" }
  }

  if scatter(square, study.tick) < study.storm.rate_at(study.tick) { return "\u{2571} " }
  if run.model.layout.plots[square].cover is :lawn and scatter(square, 0) < 400 {
    " ,"
  } else {
    "  "
  }
}

// A number below 1,000 that looks random.
fn scatter(square: Square, tick: Size) -> Int {
  mixed = u64(square + 1 + tick * square_count) *% 0x9e3779b97f4a7c15
  Int((((mixed ^ (mixed >> 29)) *% 0xbf58476d1ce4e5b9) >> 32) % 1000)
}

fn is_joined(layout: Layout, square: Square, side: Direction) -> Bool {
  next = grid.neighbor(square, side) else return side is :south
  layout.plots[next].pipe is not none
}

fn pipe_picture(run: Run, square: Square, pipe: Pipe, background: Rgb) -> (Text, Style) {
  layout = run.model.layout
  is_full = run.water.room_in_pipe(square) == 0
  sides =
    Direction.all.sum(side => if is_joined(layout, square, side) { 1 << Int(side) } else { 0 })
  marks = if is_full { full_pipe_marks } else { pipe_marks }
  is_spilling = pipe.opening is :manhole and run.is_spilling(square)
  first = match pipe.opening {
    :sealed => marks[sides]
    :drain => '#'
    :manhole => if is_spilling { '◉' } else { '○' }
  }

  second = if is_joined(layout, square, :east) { marks[2] } else { ' ' }
  ink = if is_spilling {
    palette.white
  } else if has_dye(run, :pipe(square)) {
    palette.pale_violet
  } else if is_full {
    palette.warning
  } else if run.water.liters.pipes[square] > 0 {
    palette.flowing
  } else {
    palette.idle
  }

  ("{first}{second}", Style { ..ink.on(background), bold: is_spilling })
}

fn draw_outfalls(edit map: MapFrame, run: Run) {
  for column in 0..grid.columns {
    outfall = grid.square_at(column, grid.rows - 1)
    if run.water.liters.pipes[outfall] == 0 { continue }
    dye = run.dye_per_mille(:pipe(outfall))
    map.put_in_creek(2 * column - 1, "≈≈≈", palette.white.on(palette.shallows.under_water(50, dye)))
  }
}
