// The neighborhood that the program opens with. Two streets run down to a low corner, whose only
// way out is a small pipe to the creek.
import ./grid { Square, columns, rows, square_at }
import ./layout { Cover, Layout, Opening, Pipe, PipeSize }

pub const low_corner: Square = square_at(17, 10)

// H is a roof, = is a street, which lies a curb below the rest, and - is other paving.
const covers = [
  ".HH.HH.==.HH.HH..=.HHHH.",
  ".HH.HH.==.HH.HH..=-HHHH.",
  "..-..-.==..-..-..=-----.",
  "==================-----.",
  "..-..-.==..-..-..=-----.",
  ".HH.HH.==.HH.HH..=......",
  ".HH.HH.==.HH.HH..=-HH...",
  ".......==........=.HH...",
  ".HH.HH.==.HH.HH..=....HH",
  "..-..-.==..-..-.===---HH",
  "===================.....",
  "..-..-.....-....===.....",
  ".HH.HH....HHH.HH...HH...",
  ".HH.HH....HHH.HH...HH...",
  "........................",
]

// Each is a straight run of pipe, from one column and row to another, and its size.
const pipe_runs: [(Int, Int, Int, Int, PipeSize); 8] = [
  (2, 3, 6, 3, 2),
  (7, 1, 7, 9, 3),
  (11, 3, 16, 3, 2),
  (17, 1, 17, 9, 4),
  (2, 10, 6, 10, 2),
  (7, 10, 9, 10, 3),
  (10, 10, 17, 10, 5),
  (17, 11, 17, 14, 4),
]

const north_drains = [(2, 3), (5, 3), (7, 1), (7, 5), (11, 3), (14, 3), (17, 1), (17, 4)]
const south_drains = [(2, 10), (5, 10), (7, 8), (10, 10), (16, 10), (17, 6), (17, 10)]
const manholes = [(7, 3), (17, 3), (7, 10), (14, 10), (17, 8)]

// The land falls toward the low corner, and a bank stands between that and the creek.
fn height_at(column: Int, row: Int) -> Int {
  corner_row = grid.row_of(low_corner)
  across = (column - grid.column_of(low_corner)).abs()
  along = if row <= corner_row { 50 * (corner_row - row) } else { 70 * (row - corner_row) }
  500 + 35 * across + along
}

pub fn neighborhood() -> Layout {
  var layout = Layout.empty()
  for row, line in covers {
    for column, mark in line.bytes {
      edit plot = layout.plots[square_at(column, row)]
      plot.cover = if mark == 'H' { :roof } else if mark == '.' { :lawn } else { :paving }
      plot.height = height_at(column, row) - if mark == '=' { 120 } else { 0 }
    }
  }

  for (first_column, first_row, last_column, last_row, size) in pipe_runs {
    for row in first_row..=last_row {
      for column in first_column..=last_column {
        layout.plots[square_at(column, row)].pipe = Pipe { size }
      }
    }
  }

  open(edit layout, north_drains, :drain)
  open(edit layout, south_drains, :drain)
  open(edit layout, manholes, :manhole)
  layout
}

fn open(edit layout: Layout, places: [(Int, Int)], opening: Opening) {
  for (column, row) in places {
    edit pipe = layout.plots[square_at(column, row)].pipe else panic("an opening has no pipe")
    pipe.opening = opening
  }
}

test "the corner is the lowest place" {
  layout = neighborhood()
  expect layout.plots.find_min_by(plot => plot.height) == low_corner
}

test "roof squares that share a side are one building" {
  layout = neighborhood()
  expect layout.buildings().size == 20
  expect layout.building_at(square_at(20, 1)).size == 8
}
