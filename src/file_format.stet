// The text of a saved neighborhood. README.md describes it.
import ./fixes { Fix }
import ./grid { Square, columns, rows, square_at }
import ./layout { Cover, Opening }
import ./work { Work }

const version = "1"

// The entry for a square that has nothing.
const nothing = "."

// These are in the order that a file has them.
type Grid = cover | heights | pipes | openings | fixes | dye

table cover_entry(cover: Cover) -> Str {
  :roof   => "r"
  :paving => "p"
  :lawn   => "g"
}

table opening_entry(opening: Opening) -> Str {
  :drain   => "d"
  :manhole => "m"
  :sealed  => nothing
}

table fix_entry(fix: Fix) -> Str {
  :barrel => "b"
  :garden => "g"
  :tank   => "t"
}

fn Grid.entry_at(self, work: Work, square: Square) -> Text {
  plot = work.layout.plots[square]
  match self {
    :cover => cover_entry(plot.cover)
    :heights => "{plot.height}"
    :pipes => if plot.pipe is some(pipe) { "{pipe.size}" } else { nothing }
    :openings => opening_entry(plot.pipe?.opening else :sealed)
    :fixes => if work.fixes.on[square] is some(fix) { fix_entry(fix) } else { nothing }
    :dye => if work.is_dyed[square] { "v" } else { nothing }
  }
}

pub fn write(work: Work) -> Text {
  var text = "drains {version}\nminutes {work.storm.bar_minutes}\nrain"
  for rate in work.storm.rates[..work.storm.bars_of_rain()] { text.add(" {rate}") }
  text.add("\n")
  for part in Grid.all {
    text.add("{part.name}\n")
    for row in 0..rows {
      entries = List.filled_by(columns, column => part.entry_at(work, square_at(column, row)))
      text.add("{entries.join(" ")}\n")
    }
  }

  text
}
