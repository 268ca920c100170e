// The map and the panel for laying out the neighborhood.
import extra/tui { Frame, Style }
import ./grid { Direction, Square }
import ./labels { centimeters, describe }
import ./layout { Layout, Plot }
import ./map_frame { MapFrame, checkered, cover_color }
import ./model { Model }
import ./palette
import ./sewer { Link, Sewer }
import ./window

table arrow(direction: Direction) -> Char {
  :north => '↑'
  :east  => '→'
  :south => '↓'
  :west  => '←'
}

// The way that this square's pipe runs first, or one of them if it forks. It's none at a dead end.
pub fn direction_at(sewer: Sewer, square: Square) -> Direction? {
  if sewer.outfalls.has(square) { return :south }
  Direction.all.first_where(side => {
    grid.neighbor(square, side) is some(to) and sewer.is_shortest(Link { from: square, to })
  })
}

pub fn draw_pipes(model: Model, cursor: Square) -> Frame {
  var map = MapFrame.new(cursor)
  for square, plot in model.layout.plots {
    background = cover_color(plot.cover)
    pipe = plot.pipe else {
      style = background.toward(palette.white, 22).on(background)
      match plot.cover {
        :roof => map.put_roof(square, style)
        :lawn => map.put(square, " ,", style)
        :paving => map.put(square, "  ", style)
      }

      continue
    }

    direction = direction_at(model.sewer, square)
    mark = match pipe.opening {
      :drain => '#'
      :manhole => '○'
      :sealed => if direction is some(way) { arrow(way) } else { '×' }
    }

    ink = if direction is none {
      palette.warning
    } else if pipe.opening is :sealed {
      palette.flowing
    } else {
      palette.white
    }

    map.put(square, "{mark}{pipe.size}", ink.on(background))
  }

  map.finish()
}

pub fn draw_heights(plan: Layout, cursor: Square) -> Frame {
  var map = MapFrame.new(cursor)
  var lowest = layout.max_height, highest = 0
  for plot in plan.plots {
    (lowest, highest) = (min(lowest, plot.height), max(highest, plot.height))
  }

  for square, plot in plan.plots {
    if plot.cover is :roof {
      map.put_roof(square, checkered(square, palette.paving))
    } else {
      percent = (plot.height - lowest) * 100 / (highest - lowest + 1)
      color = palette.tank.toward(palette.hilltop, percent)
      map.put(square, "{plot.height / 100}".pad_start(2), checkered(square, color))
    }
  }

  map.finish()
}

fn pipe_text(model: Model, square: Square, plot: Plot) -> Text {
  pipe = plot.pipe else return "No pipe"
  way = if direction_at(model.sewer, square) is some(direction) {
    "runs {direction.name}"
  } else {
    "dead end"
  }

  "Pipe of {layout.liters_per_second(pipe.size)} L/s, {way}"
}

pub fn draw_panel(model: Model, cursor: Square) -> Frame {
  var frame = Frame.new((window.panel_width, window.panel_height))
  plot = model.layout.plots[cursor]
  frame.put(0, 0, "Here: {describe(plot)}", Style { bold: true })
  frame.put(0, 1, "Ground {centimeters(plot.height)} above creek", Style {})
  frame.put(0, 2, pipe_text(model, cursor, plot), Style {})
  if plot.pipe is not none and not model.sewer.is_fed_by_drain[cursor] {
    frame.put(0, 3, "No drain feeds this pipe", Style { color: palette.warning.color() })
  }

  frame.put(0, 4, "Pipe sizes, in L/s", Style { bold: true })
  for index in 0..9 {
    size = index + 1
    frame.put(10 * (index / 3), 5 + index % 3, "{size}: {layout.liters_per_second(size)}", Style {})
  }

  notes = [
    "A square is 5 m across.",
    "Pipes that touch are joined,",
    "and run the shortest way to",
    "the creek. Overflow takes a",
    "longer one. × is a dead end.",
    "Both neighborhoods share this",
    "layout. Any change but resizing",
    "a pipe starts the storm again.",
  ]
  for index, note in notes { frame.put(0, 9 + index, note, Style { dim: true }) }
  frame
}
