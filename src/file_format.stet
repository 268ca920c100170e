// The text of a saved neighborhood. README.md describes it.
import ./fixes { Fix }
import ./grid { Square, columns, rows, square_at }
import ./layout { Cover, Height, Layout, Opening, Pipe, PipeSize, max_height }
import ./storm { BarMinutes, Rate, Storm, bar_count, max_bar_minutes, max_rate }
import ./work { Work }

const version = "1"

// The entry for a square that has nothing.
const nothing = "."

// These are in the order that a file has them.
table Grid | is_required: Bool | expected: Text {
  cover    | true              | "r, p or g"
  heights  | true              | "a height from 0 to {max_height}"
  pipes    | false             | "a size from 1 to 9, or a dot"
  openings | false             | "d, m or a dot"
  fixes    | false             | "b, g, t or a dot"
  dye      | false             | "v or a dot"
}

table cover_entry(cover: Cover) -> Str {
  :roof   => "r"
  :paving => "p"
  :lawn   => "g"
}

table opening_entry(opening: Opening) -> Str {
  :drain   => "d"
  :manhole => "m"
  :sealed  => nothing
}

table fix_entry(fix: Fix) -> Str {
  :barrel => "b"
  :garden => "g"
  :tank   => "t"
}

fn Grid.entry_at(self, work: Work, square: Square) -> Text {
  plot = work.layout.plots[square]
  match self {
    :cover => cover_entry(plot.cover)
    :heights => "{plot.height}"
    :pipes => if plot.pipe is some(pipe) { "{pipe.size}" } else { nothing }
    :openings => opening_entry(plot.pipe?.opening else :sealed)
    :fixes => if work.fixes.on[square] is some(fix) { fix_entry(fix) } else { nothing }
    :dye => if work.is_dyed[square] { "v" } else { nothing }
  }
}

pub fn write(work: Work) -> Text {
  var text = "drains {version}\nminutes {work.storm.bar_minutes}\nrain"
  for rate in work.storm.rates[..work.storm.bars_of_rain()] { text.add(" {rate}") }
  text.add("\n")
  for part in Grid.all {
    text.add("{part.name}\n")
    for row in 0..rows {
      entries = List.filled_by(columns, column => part.entry_at(work, square_at(column, row)))
      text.add("{entries.join(" ")}\n")
    }
  }

  text
}

// Why a file is refused. Lines and entries are counted from 1. The reason never quotes the file, so
// it's short, and safe to show.
pub data Fault { line: Size, entry: Size? = none, reason: Text }

Fault is Shown {
  fn text(self) -> Text {
    place = if @entry is some(entry) { "line {@line}, entry {entry}" } else { "line {@line}" }
    "{place}: {@reason}"
  }
}

const separators = ascii_set(" \t,")

// A line that isn't blank. Past the end of the file, it has no entries.
data Line { number: Size, text: Str, entries: List<Str> }

fn Line.fault(self, reason: Str) -> Fault { Fault { line: @number, reason } }

// Whether two commas or two tabs have only spaces between them, somewhere between its entries.
fn Line.has_empty_cell(self) -> Bool {
  packed = @text.trim_chars(separators).replace(" ", "")
  packed.contains(",,") or packed.contains("\t\t")
}

type Reader { lines: List<Str>, lines_read: Size = 0 }

fn Reader.next_line(edit self) -> Line {
  while @lines_read < @lines.size {
    text = @lines[@lines_read]
    entries = text.split_in(separators).filter(entry => not entry.is_empty())
    @lines_read += 1
    if not entries.is_empty() { return Line { number: @lines_read, text, entries } }
  }

  Line { number: @lines.size + 1, text: "", entries: [] }
}

// Fails with the file's first fault.
pub fn parse(bytes: [u8]) -> Work {
  claim if succeeds { result.is_sound() }

  // A byte that isn't UTF-8 spoils just its own entry. `lines` drops a byte-order mark.
  text = bytes.utf8_lossy()
  var reader = Reader { lines: text.lines() }
  first = reader.next_line()
  if first.entries != ["drains", version] { fail first.fault("expected \"drains {version}\"") }
  bar_minutes = parse_minutes(reader.next_line())
  rates = parse_rates(reader.next_line())

  var work = Work { layout: Layout.empty(), storm: Storm.of(rates, bar_minutes) }
  var heading = reader.next_line()
  for at, part in Grid.all {
    invariant work.is_sound() and (at > 0 or is_bare(work))

    if heading.entries == [part.name] {
      for row in 0..rows { part.parse_row(edit work, row, reader.next_line()) }

      heading = reader.next_line()
    } else if part.is_required {
      fail heading.fault("expected \"{part.name}\"")
    }
  }

  if not heading.entries.is_empty() {
    fail heading.fault("expected a later grid's name, or the end")
  }

  work
}

fn parse_minutes(line: Line) -> BarMinutes {
  ["minutes", entry] = line.entries else fail line.fault(`expected "minutes" and a number`)
  number_in(entry, BarMinutes.of)
    else fail line.fault("minutes must be from 1 to {max_bar_minutes}")
}

fn parse_rates(line: Line) -> List<Rate> {
  ["rain", ..] = line.entries else fail line.fault(`expected "rain" and its rates`)
  if line.has_empty_cell() { fail line.fault("a cell is empty, and a dry bar needs a 0") }
  var rates = List<Rate>()
  for entry in line.entries[1..] {
    if rates.size == bar_count { fail line.fault("there are more than {bar_count} rates") }
    rate = number_in(entry, Rate.of)
      else fail line.fault("rate {rates.size + 1} must be from 0 to {max_rate}")
    rates.push(rate)
  }

  rates
}

fn number_in<T>(entry: Str, in_range: fn(Int) -> T?) -> T? { in_range(try entry.parse_digits(10)) }

spec fn is_bare(work: Work) -> Bool {
  every square: Square {
    work.layout.plots[square].pipe is none
      and work.fixes.on[square] is none
      and not work.is_dyed[square]
  }
}

// The cover isn't checked against anything, so it has to come before all that depends on it.
spec fn Grid.can_fill(self, work: Work) -> Bool {
  work.is_sound() and (self is not :cover or is_bare(work))
}

fn Grid.parse_row(self, edit work: Work, row: Int, line: Line) {
  proved require @can_fill(work)
  claim if succeeds { @can_fill(work) }

  if line.entries.is_empty() { fail line.fault("the file ends partway through {@name}") }

  // This comes first, since a missing entry puts the rest on the wrong squares.
  if line.entries.size != columns {
    fail line.fault("expected {columns} entries, not {line.entries.size}")
  }

  for column, entry in line.entries {
    @set_entry(edit work, square_at(column, row), entry) catch e {
      fail Fault { line: line.number, entry: column + 1, reason: e.reason }
    }
  }
}

data BadEntry { reason: Text }

fn Grid.unexpected(self) -> BadEntry { BadEntry { reason: "expected {@expected}" } }

// The earlier grids have been read, so the square has its cover and any pipe.
fn Grid.set_entry(self, edit work: Work, square: Square, entry: Str) {
  proved require @can_fill(work)
  claim if succeeds { @can_fill(work) }

  if entry == nothing and not @is_required { return }
  edit plot = work.layout.plots[square]
  match self {
    :cover => plot.cover =
      Cover.all.first_where(cover => cover_entry(cover) == entry) else fail @unexpected()
    :heights => plot.height = number_in(entry, Height.of) else fail @unexpected()
    :pipes => {
      if entry.size != 1 { fail @unexpected() }
      plot.pipe = Pipe { size: number_in(entry, PipeSize.of) else fail @unexpected() }
    }
    :openings => {
      opening =
        Opening.all.first_where(each => opening_entry(each) == entry) else fail @unexpected()
      if plot.cover is :roof {
        fail BadEntry { reason: "a {opening.name} can't go under a roof" }
      }

      pipe = plot.pipe else fail BadEntry { reason: "a {opening.name} needs a pipe" }
      plot.pipe = Pipe { ..pipe, opening }
    }
    :fixes => {
      fix = Fix.all.first_where(each => fix_entry(each) == entry) else fail @unexpected()
      if not fix.suits(plot.cover) {
        rule = if fix is :barrel { "must be" } else { "can't go" }
        fail BadEntry { reason: "a {fix.name} {rule} on a roof" }
      }

      work.fixes.on[square] = fix
    }
    :dye => {
      if entry != "v" { fail @unexpected() }
      if plot.cover is not :roof { fail BadEntry { reason: "dye must be on a roof" } }
      work.is_dyed[square] = true
    }
  }
}
