// Files for the tests to open.
import ./file_format
import ./grid
import ./work { Work }

pub fn sample_text() -> Text { file_format.write(Work.sample()) }

// The sample's file with one entry replaced. Lines and entries are counted from 1.
pub fn sample_with(line: Int, entry: Int, replacement: Str) -> Text {
  var lines = sample_text().lines().map(each => Text(each))
  var entries = lines[line - 1].words().map(each => Text(each))
  entries[entry - 1] = replacement
  lines[line - 1] = entries.join(" ")
  "{lines.join("\n")}\n"
}

pub fn first_lines(count: Size) -> Text { "{sample_text().lines()[..count].join("\n")}\n" }

// Level paving with a dip at the corner, as a spreadsheet would save it.
pub fn survey() -> Text {
  paved = "{List.filled(grid.columns, "p").join(",")}\r\n"
  var text = "drains,1,,,\r\nminutes,10,,,\r\nrain,60,,,\r\n\r\ncover\r\n{paved.repeat(grid.rows)}"
  text.add("\r\nheights\r\n")
  for row in 0..grid.rows {
    heights =
      List.filled_by(grid.columns, column => if (column, row) == (17, 10) { "803" } else { "1000" })
    text.add("{heights.join(",")}\r\n")
  }

  text
}
