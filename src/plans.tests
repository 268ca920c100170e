// Ways to lay out a neighborhood, for the tests.
import ./grid { Square, square_at }
import ./layout { Layout, Opening, Pipe, PipeSize }
import ./sample

// Lays pipe of this size from each column and row to the next, and keeps any drains and manholes.
pub fn lay(edit plan: Layout, size: PipeSize, bends: [(Int, Int)]) {
  for at, (column, row) in bends {
    (last_column, last_row) = bends[max(at - 1, 0)]
    for x in min(column, last_column)..=max(column, last_column) {
      for y in min(row, last_row)..=max(row, last_row) {
        edit plot = plan.plots[square_at(x, y)]
        plot.pipe = Pipe { size, opening: plot.pipe?.opening else :sealed }
      }
    }
  }
}

pub fn add_drains(edit plan: Layout, squares: [Square]) { add_openings(edit plan, :drain, squares) }

pub fn add_manholes(edit plan: Layout, squares: [Square]) {
  add_openings(edit plan, :manhole, squares)
}

// A square that has no pipe gets one of size 2, as it does on the layout screen.
fn add_openings(edit plan: Layout, opening: Opening, squares: [Square]) {
  for square in squares {
    edit plot = plan.plots[square]
    plot.pipe = Pipe { size: plot.pipe?.size else 2, opening }
  }
}

// From one corner to the other, a row at a time.
pub fn block(first: (Int, Int), last: (Int, Int)) -> List<Square> {
  var squares = List<Square>()
  for row in first.1..=last.1 {
    for column in first.0..=last.0 { squares.push(square_at(column, row)) }
  }

  squares
}

// The sample, with the corner's own pipe as large as can be, and a relief pipe round by the east.
pub fn with_detour(size: PipeSize) -> Layout {
  var plan = sample.neighborhood()
  lay(edit plan, 9, [(17, 10)])
  lay(edit plan, size, [(18, 10), (21, 10), (21, 14)])
  plan
}

// The square that's as far from the east edge as this one is from the west.
pub fn mirror(square: Square) -> Square {
  square_at(grid.columns - 1 - grid.column_of(square), grid.row_of(square))
}

pub fn mirrored(plan: Layout) -> Layout {
  var opposite = copy plan
  for square, plot in plan.plots { opposite.plots[mirror(square)] = plot }
  opposite
}

// A small part of the map, for a test to fill with generated spots. Unless it's given a `top`, it's
// by the creek.
pub data Patch {
  columns: Size,
  rows: Size,
  left: Size = 0,
  top: Size? = none,
  is_mirrored: Bool = false,
  // Its rows then run from north to south.
  is_turned: Bool = false,
}

// Where each of its spots goes, a row at a time.
pub fn Patch.squares(self) -> List<Square> {
  top = @top else grid.rows - @rows
  List.filled_by(@columns * @rows, index => {
    (along, across) = (index % @columns, index / @columns)
    (x, y) = if @is_turned { (across, along) } else { (along, across) }
    square = square_at(@left + x, top + y)
    if @is_mirrored { mirror(square) } else { square }
  })
}
