import ./examples { sample_with, survey }
import ./layout { Plot }
import ./sample { low_corner }
import ./storm { Preset }

test "the sample is written as three lines and six grids" {
  lines = write(Work.sample()).lines().map(line => Text(line))
  expect lines.size == 99
  expect lines[..3] == ["drains 1", "minutes 5", "rain 5 15 40 75 90 55 25 10"]
  expect [4, 20, 36, 52, 68, 84].map(number => lines[number - 1])
    == ["cover", "heights", "pipes", "openings", "fixes", "dye"]
  expect lines[4] == "g r r g r r g p p g r r g r r g g p g r r r r g"
  expect lines[20].starts_with("1595 1560 1525 ")
  expect lines[46] == ". . 2 2 2 2 2 3 3 3 5 5 5 5 5 5 5 5 . . . . . ."
  expect lines[62] == ". . d . . d . m . . d . . . m . d d . . . . . ."
}

test "fixes and dye are written on their own squares" {
  var work = Work.sample()
  (work.fixes.on[0], work.fixes.on[1], work.fixes.on[3]) = (:garden, :barrel, :tank)
  work.is_dyed[2] = true
  text = write(work)
  expect text.contains("\nfixes\ng b . t . ") and text.contains("\ndye\n. . v . ")
}

test "only the dry bars after the last rain are left out" {
  (design, line) =
    each((Storm.of([0, 7, 0, 9, 0], 5), "rain 0 7 0 9"), (Preset.dry.storm(), "rain"))
  expect write(Work { ..Work.sample(), storm: design }).lines()[2] == line
}

data Spot { plot: Plot, fix: Fix?, is_dyed: Bool }

// The spots repeat across the map, without whatever doesn't suit their cover.
fn work_from(first: Spot, others: [Spot], design: Storm) -> Work {
  spots = [first] + others
  var work = Work { layout: Layout.empty(), storm: design }
  for square in 0..grid.square_count {
    spot = spots[square % spots.size]
    is_roof = spot.plot.cover is :roof
    work.layout.plots[square] = spot.plot
    if is_roof {
      work.layout.plots[square].pipe = spot.plot.pipe.map(pipe => Pipe { size: pipe.size })
    }

    if is_roof == (spot.fix == :barrel) { work.fixes.on[square] = spot.fix }
    work.is_dyed[square] = is_roof and spot.is_dyed
  }

  work
}

test "what's written reads back exactly" (first: Spot, others: List<Spot>, design: Storm) {
  work = work_from(first, others, design)
  expect parse(write(work)) == work
}

test "a spreadsheet's separators, blank lines, line ends and byte-order mark are ignored" {
  (start, separator) = each(("", ","), ("", "\t"), ("\u{feff}", " "), ("\u{feff},\r\n ", " ,\t,"))
  line_end = each("\n", "\r\n", ",,,\r\n", "\n\n\t", " \r\n,,,\r\n,")
  text = write(Work.sample()).trim_end().replace(" ", separator).replace("\n", line_end)
  expect parse("{start}{text}{each("", line_end)}") == Work.sample()
}

test "a survey with only its cover and heights floods at its low square" {
  var study = parse(survey()).new_study()
  study.advance(study.storm.run_ticks())
  expect study.yours.water.rained == 90_000 and study.yours.water.liters.discharged == 69_878
  expect study.your_floods.peaks[low_corner].depth_mm() == 202
}

// The sample's file with only these grids, in this order. They're counted from 0.
fn with_grids(kept: [Int]) -> Text {
  text = write(Work.sample())
  lines = text.lines()
  (copy lines[..3] + kept.flat_map(at => copy lines[3 + 16 * at..][..16])).join("\n")
}

test "any of the last four grids can be left out" {
  expect parse(with_grids(each([0, 1, 2, 3, 4], [0, 1, 2, 3, 5]))) == Work.sample()
  expect parse(with_grids([0, 1, 2, 5])).layout.plots[low_corner].pipe == Pipe { size: 5 }
  expect parse(with_grids([0, 1, 4])).layout.plots.all(plot => plot.pipe is none)
}

test "the numbers at each limit are accepted" {
  expect parse(sample_with(2, 2, "1")).storm.bar_minutes == 1
  expect parse(sample_with(2, 2, "60")).storm.bar_minutes == 60
  expect parse(sample_with(3, 9, "300 ".repeat(17))).storm.rates[23] == 300
  height = each(0, 9990)
  expect parse(sample_with(31, 18, "{height}")).layout.plots[low_corner].height == height
}

fn refusal(bytes: [u8]) -> Text {
  _ = parse(bytes) catch fault { return fault.text() }
  "it opened"
}

test "a bad entry is refused, with its place and the reason" {
  for (line, entry, replacement, expected) in [
    (1, 2, "2", `line 1: expected "drains 1"`),
    (1, 2, "1 1", `line 1: expected "drains 1"`),
    (2, 1, "minute", `line 2: expected "minutes" and a number`),
    (2, 2, "5 5", `line 2: expected "minutes" and a number`),
    (2, 2, "0", "line 2: minutes must be from 1 to 60"),
    (2, 2, "61", "line 2: minutes must be from 1 to 60"),
    (3, 1, "", `line 3: expected "rain" and its rates`),
    (3, 2, "301", "line 3: rate 1 must be from 0 to 300"),
    (3, 4, "-1", "line 3: rate 3 must be from 0 to 300"),
    (3, 9, "0 ".repeat(18), "line 3: there are more than 24 rates"),
    (4, 1, "cover r", `line 4: expected "cover"`),
    (5, 1, ".", "line 5, entry 1: expected r, p or g"),
    (19, 24, "G", "line 19, entry 24: expected r, p or g"),
    (31, 18, "9991", "line 31, entry 18: expected a height from 0 to 9990"),
    (31, 18, "3.5", "line 31, entry 18: expected a height from 0 to 9990"),
    (31, 18, ".", "line 31, entry 18: expected a height from 0 to 9990"),
    (31, 18, "9".repeat(30), "line 31, entry 18: expected a height from 0 to 9990"),
    (36, 1, "pipe", "line 36: expected a later grid's name, or the end"),
    (37, 1, "", "line 37: expected 24 entries, not 23"),
    (37, 1, ". .", "line 37: expected 24 entries, not 25"),
    (37, 1, "0", "line 37, entry 1: expected a size from 1 to 9, or a dot"),
    (37, 1, "01", "line 37, entry 1: expected a size from 1 to 9, or a dot"),
    (53, 1, "c", "line 53, entry 1: expected d, m or a dot"),
    (53, 1, "m", "line 53, entry 1: a manhole needs a pipe"),
    (53, 2, "d", "line 53, entry 2: a drain can't go under a roof"),
    (69, 1, "v", "line 69, entry 1: expected b, g, t or a dot"),
    (69, 2, "g", "line 69, entry 2: a garden can't go on a roof"),
    (69, 2, "t", "line 69, entry 2: a tank can't go on a roof"),
    (79, 18, "b", "line 79, entry 18: a barrel must be on a roof"),
    (85, 1, "v", "line 85, entry 1: dye must be on a roof"),
    (85, 2, "b", "line 85, entry 2: expected v or a dot"),
    (99, 24, ".\n.", "line 100: expected a later grid's name, or the end"),
  ] {
    expect refusal(sample_with(line, entry, replacement)) == expected
  }
}

fn with_rain_line(line: Str) -> Text {
  write(Work.sample()).replace("rain 5 15 40 75 90 55 25 10", line)
}

const empty_cell = "line 3: a cell is empty, and a dry bar needs a 0"

test "a rain line with an empty cell is refused" {
  line = each("rain,10,45,60,20,,,,,15,60,75,30,10", "rain,,10", "rain,10, ,20")
  expect refusal(with_rain_line(line.replace(",", each(",", "\t")))) == empty_cell
}

test "a rain line may have dry bars, spaces, and separators at its ends" {
  (line, liters, minutes) = each(
    ("rain,10,45,60,20,0,0,0,0,15,60,75,30,10", 243_720, 125),
    ("rain,60,,,", 45_000, 65),
    (",,rain,60", 45_000, 65),
    ("rain, 10, 45", 41_040, 70),
    ("rain 7,5", 9_000, 70),
  )

  design = parse(with_rain_line(line)).storm
  expect design.total_liters_per_square() * grid.square_count == liters
  expect design.run_ticks() == minutes * grid.ticks_per_minute
}

test "a spreadsheet's row of rain opens with each rate in its own bar, or not at all" (
  cells: [Rate?; 6],
  has_tabs: Bool,
  is_padded: Bool,
) {
  separator = "{if has_tabs { "\t" } else { "," }}{if is_padded { " " } else { "" }}"
  var line = "rain"
  for cell in cells { line.add("{separator}{cell.map(rate => "{rate}") else ""}") }
  work = parse(with_rain_line(line)) catch fault {
    last = cells.find_last_where(cell => cell is not none) else 0
    expect cells[..last].has(none) and fault.text() == empty_cell
    return
  }

  for bar, cell in cells { expect work.storm.rates[bar] == (cell else 0) }
}

test "a roof over a pipe is fine, unless that has a drain or a manhole" {
  expect parse(sample_with(15, 16, "r")).layout.plots[square_at(15, 10)].pipe == Pipe { size: 5 }
  expect refusal(sample_with(15, 15, "r")) == "line 63, entry 15: a manhole can't go under a roof"
}

test "grids that are missing, repeated or out of order are refused" {
  expect refusal(with_grids([1, 0])) == `line 4: expected "cover"`
  expect refusal(with_grids(each([0], [0, 2]))) == `line 20: expected "heights"`
  expect refusal(with_grids([0, 1, 3])) == "line 38, entry 8: a drain needs a pipe"
  expect refusal(with_grids([0, 1, each(2, 4), 2]))
    == "line 52: expected a later grid's name, or the end"
}

test "a file that ends too soon is refused" {
  expect refusal("") == `line 1: expected "drains 1"`
  expect refusal(examples.first_lines(60)) == "line 61: the file ends partway through openings"
}

test "the first fault is the one that's given, and blank lines count" {
  text = sample_with(53, 2, "d x").replace("d x .", "d x").replace("dye", "die")
  expect refusal("\r\n,,\n{text}") == "line 55, entry 2: a drain can't go under a roof"
}

test "a byte that isn't UTF-8 is a fault in its own entry" {
  bytes = sample_with(6, 3, "?").bytes.map(byte => if byte == '?' { u8(0xff) } else { byte })
  expect refusal(bytes) == "line 6, entry 3: expected r, p or g"
}

const any_entries = [".", "r", "p", "g", "d", "m", "b", "t", "v", "0", "1", "9", "9990", "9991"]

type GridLine = Int where 5 <= it <= 99
type Column = Int where 0 <= it < columns

test "a file with an entry changed either says so, or opens as just what it says" (
  line: GridLine,
  column: Column,
  choice: u8,
) {
  is_heading = line % 16 == 4
  text = sample_with(
    line,
    if is_heading { 1 } else { column + 1 },
    any_entries[choice % any_entries.size],
  )
  work = parse(text) catch fault {
    // A new roof, or a pipe that's gone, is only a fault once an opening turns up on its square.
    expect fault.line == line or fault.line == 53 + (line - 5) % 16
    expect fault.entry == if is_heading { none } else { column + 1 }
    return
  }

  expect write(work) == text
}

test "any file that opens can be rained on, whoever wrote it" (first: Spot, others: List<Spot>) {
  set_time_limit(120s)
  work = parse(write(work_from(first, others, Storm.of([max_rate], 1))))
  var study = work.new_study()
  study.advance(grid.ticks_per_minute)
  for run in [study.yours, study.untouched] {
    liters = run.water.liters
    expect liters.stored() + liters.soaked + liters.discharged == 45_000
    expect run.dye.released_ml == 125_000 * work.is_dyed.count(is_dyed => is_dyed)
  }

  expect Work.of(study) == work
}
