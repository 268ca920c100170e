// What every map is drawn on: two cells for each square, the creek below them, and the cursor.
import extra/tui { Frame, Style }
import ./fixes { Fix }
import ./grid { Square }
import ./layout { Cover }
import ./palette { Rgb }
import ./window

pub table cover_color(cover: Cover) -> Rgb {
  :lawn   => palette.lawn
  :paving => palette.paving
  :roof   => palette.roof
}

pub table fix_mark(fix: Fix) -> Char {
  :barrel => 'b'
  :garden => '✿'
  :tank   => 'T'
}

// For a number. Alternate squares are darker, so that numbers side by side can be told apart.
pub fn checkered(square: Square, color: Rgb) -> Style {
  is_darker = (grid.column_of(square) + grid.row_of(square)) % 2 == 0
  palette.white.on(color.toward(palette.black, if is_darker { 28 } else { 0 }))
}

pub type MapFrame { frame: Frame, cursor: Square? }

// The creek's ripples move with the `tick`.
pub fn MapFrame.new(cursor: Square?, tick: Size = 0) -> MapFrame {
  var map = MapFrame { frame: Frame.new((window.map_width, window.map_height)), cursor }
  style = palette.shallows.on(palette.depths.toward(palette.black, 45))
  map.put_in_creek(-(tick / 4 % 4), "~   ".repeat(window.map_width / 4 + 1), style)
  map.put_in_creek(1, " creek ", style)
  map
}

pub fn MapFrame.put(edit self, square: Square, marks: Str, style: Style) {
  shown = if @cursor == square { Style { reverse: true } } else { style }
  @frame.put(2 * grid.column_of(square), grid.row_of(square), marks, shown)
}

// A roof's shading is left off under the cursor, which it would hide.
pub fn MapFrame.put_roof(edit self, square: Square, style: Style, is_dyed: Bool = false) {
  @put(square, if @cursor == square { "  " } else if is_dyed { "▓▓" } else { "░░" }, style)
}

pub fn MapFrame.put_in_creek(edit self, cell: Int, marks: Str, style: Style) {
  @frame.put(cell, grid.rows, marks, style)
}

pub fn MapFrame.finish(take self) -> Frame { take @frame }
