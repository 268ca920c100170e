import system { FakeDisk }
import ./grid { Square, square_at }
import ./layout { Pipe, Plot }
import ./plans { lay }
import ./sample
import ./scenes
import ./screens { Screen, down, escape, left, right, up }
import ./work

with Fs, Disk, FileInfo, FileControl = FakeDisk.new()

// From the low corner, where the cursor starts, to the nearest house.
const to_house = up + right.repeat(5)
const house = square_at(22, 9)

test "Space runs the storm at a minute a second, and pauses it" {
  var screen = Screen.new()
  expect screen.press("").contains("0:00 of 1:40   60×   paused")
  _ = screen.press(" ")
  expect screen.wait(10).contains("rain 5 mm/h   0:01 of 1:40   60×   running")
  _ = screen.press(" ")
  expect screen.wait(10).contains("0:01 of 1:40   60×   paused")
}

test "at the height of the storm, pipes are full, a manhole spills and the corner floods" {
  var screen = Screen.new()
  expect ["━", "◉", "≈≈"].all(mark => not screen.press("").contains(mark))
  _ = screen.press("ff ")
  shown = screen.wait(16)
  expect ["━", "◉", "≈≈"].all(mark => shown.contains(mark))
}

test "e skips to the end, and Space then starts again" {
  var screen = Screen.new()
  expect screen.press("e").contains("1:40 of 1:40   60×   over")
  expect screen.press(" ").contains("0:00 of 1:40   60×   running")
}

test "r goes back to before the storm, and waits there" {
  var screen = Screen.new()
  _ = screen.press("ff ")
  _ = screen.wait(12)
  _ = screen.press("r")
  expect screen.wait(2).contains("paused") and screen.state.study == App.new().study
}

test "barrels and dye go on a whole building, and a second press takes them off" {
  var screen = Screen.new()
  expect screen.press("{to_house}b").contains("Added 1,600 L of barrel")
  expect screen.press("v").contains("now violet")
  expect screen.state.study.fixes().count(:barrel) == 4
  expect screen.state.study.dyed.size == 4 and screen.state.study.dyed.has(house)
  _ = screen.press("bv")
  expect screen.state.study.fixes().count(:barrel) == 0 and screen.state.study.dyed.is_empty()
}

test "on a building that has grown, only the barrels that come or go are counted" {
  var screen = Screen.new()

  // The house has four barrels, and then a fifth square of roof to the south.
  _ = screen.press("{to_house}b{down}lrl")
  (keys, expected) = each(("b", "Added 400 L of barrel"), ("{up}b", "Removed 1,600 L of barrel"))
  expect screen.press(keys).contains(expected)
}

test "what doesn't suit a square is refused, with the reason" {
  var screen = Screen.new()
  expect screen.press("b").contains("Barrels go on a roof.")
  expect screen.press("v").contains("Dye goes on a roof.")
  expect screen.press("{to_house}g").contains("A garden can't go on a roof.")
  expect screen.state.study == App.new().study
}

test "a tank can be added while it rains" {
  var screen = Screen.new()
  _ = screen.press("ff ")
  _ = screen.wait(12)
  _ = screen.press("t")
  expect screen.wait(10).contains("T█") and screen.state.is_running
}

test "a window that's too small says so" {
  var screen = Screen.new(60, 20)
  expect screen.press("").contains("Make the window 80 by 24")
}

// The two numbers in the panel's row that has this label.
fn liters_shown(shown: Str, label: Str) -> List<Int> {
  row = shown.cut_text(label).1 else panic("{label} isn't on the screen")
  row.lines()[0]
    .words()
    .map(word => word.replace(",", "").to_int() else panic("{word} isn't a number"))
}

test "the liters on the screen add up, in both neighborhoods" {
  var screen = Screen.new()
  _ = screen.press("t{to_house}bv{up.repeat(2)}gff ")
  for _ in 0..8 {
    shown = screen.wait(7)
    rained = liters_shown(shown, "Rained")
    expect rained[0] == rained[1] and rained[0] > 0
    for side in 0..2 {
      expect rained[side]
        == ["Stored", "Soaked", "Discharged"].sum(label => liters_shown(shown, label)[side])
    }
  }

  shown = screen.press("e")
  expect liters_shown(shown, "Rained") == [236_160, 236_160]
  expect liters_shown(shown, "Dyed") == [2_624, 2_624]
  expect liters_shown(shown, "Stored")[0] > liters_shown(shown, "Stored")[1]
}

test "the panel describes the square under the cursor" {
  var screen = Screen.new()
  expect screen.press("").contains("Here: paving, drain")
  expect screen.press("t").contains("Tank holds 0 of 15,000 L")
  _ = screen.press("ff ")
  expect screen.wait(18).contains("60 L/s     pipe full  pipe full")
}

// The two cells that a map which begins at this column has for a square.
fn marks_at(shown: Str, square: Square, map_column: Int = 0) -> Text {
  line = shown.lines()[map_row + grid.row_of(square)].char_list()
  at = map_column + 2 * grid.column_of(square)
  "{line[at]}{line[at + 1]}"
}

test "Tab and u compare the peak depths" {
  var screen = Screen.new()
  _ = screen.press("t{up}te")
  corner = square_at(17, 10)
  yours = screen.state.study.your_floods.peaks[corner].depth_mm()
  untouched = screen.state.study.untouched_floods.peaks[corner].depth_mm()
  expect marks_at(screen.press("\t"), corner) == "{yours / 10}"
  expect marks_at(screen.press("u"), corner) == "{untouched / 10}"
  expect marks_at(screen.press("u\t"), corner) == "-{(untouched - yours) / 10}"
  expect screen.press("").contains("Change in peak, cm: a bare number is lower")
}

test "a wide window shows both neighborhoods, and a fix only in one" {
  var screen = Screen.new(130, 24)
  shown = screen.press("t")
  expect shown.contains("Yours, now") and shown.contains("Untouched, now")
  expect marks_at(shown, square_at(17, 10)) == "T "
  expect marks_at(shown, square_at(17, 10), second_map_column) == "# "
}

// The cursor is left out, since it's drawn over the map.
fn expect_map(shown: Frame, column: Size, title: Str, map: Frame) {
  expect shown.text().lines()[map_row - 1].char_list()[column..][..title.size] == title.char_list()
  (seen, drawn) = (scenes.squares_on(shown, column, map_row), scenes.squares_on(map))
  for square in 0..grid.square_count {
    if square != sample.low_corner { expect seen[square] == drawn[square] }
  }
}

test "each map is of the neighborhood that its title names" {
  var wide = Screen.new(130, 24), narrow = Screen.new()
  study = scenes.receding()
  (wide.state.study, narrow.state.study) = (study, study)
  your_peaks = flood_map.draw_peaks(study, study.your_floods)
  untouched_peaks = flood_map.draw_peaks(study, study.untouched_floods)
  untouched_now = live_map.draw(study, study.untouched)
  for (keys, your_title, yours, untouched_title, untouched) in [
    ("", "Yours, now", live_map.draw(study, study.yours), "Untouched, now", untouched_now),
    ("\t", "Yours, peak", your_peaks, "Untouched, peak", untouched_peaks),
    ("\t", "Change in peak", flood_map.draw_change(study), "Untouched, peak", untouched_peaks),
  ] {
    both = wide.frame_after(keys)
    expect_map(both, 0, your_title, yours)
    expect_map(both, second_map_column, untouched_title, untouched)
    expect_map(narrow.frame_after("{keys}u"), 0, untouched_title, untouched)
    expect_map(narrow.frame_after("u"), 0, your_title, yours)
  }
}

test "every map shows the cursor in reverse, and without a roof's shading" {
  var screen = Screen.new()
  keys = each("", "v", "\t", "\t\t", "u", "l", "l\t")
  looks = scenes.squares_on(screen.frame_after("{to_house}{keys}"), 0, map_row)
  expect looks[house] == scenes.Look { marks: "  ", style: Style { reverse: true } }
  expect looks[square_at(23, 9)].marks == if keys == "v" { "▓▓" } else { "░░" }
  expect looks.count(look => look.style.reverse) == 1
}

test "the panel and the chart are about the square under the cursor" {
  var screen = Screen.new()
  screen.state.study = scenes.receding()
  shown = screen.press(up)
  (study, cursor) = (screen.state.study, square_at(17, 9))
  for part in [panel.draw(study, cursor), chart.draw(study, cursor)] {
    for line in part.text().lines() { expect shown.contains(line) }
  }
}

test "w goes to your own worst flood, or to the untouched one if you have none" {
  var screen = Screen.new()

  // A tank that's tipped out on a lawn makes a deeper flood than the corner's.
  _ = screen.press("{right.repeat(2)}t")
  screen.state.advance(40 * grid.ticks_per_minute)
  _ = screen.press("t")
  screen.state.advance(1)
  _ = screen.press("{to_house}w")
  expect screen.state.study.untouched_floods.worst_square() == sample.low_corner
  expect screen.state.cursor == screen.state.study.your_floods.worst_square()
  expect screen.state.cursor != sample.low_corner

  screen.state.rewind()
  for square, plot in sample.neighborhood().plots {
    if plot.cover is :paving { screen.state.study.set_fix(square, :tank) }
  }

  _ = screen.press("ew")
  expect screen.state.study.your_floods.worst_square() is none
  expect screen.state.cursor == sample.low_corner
}

test "w goes to the worst flood, if there's been one" {
  var screen = Screen.new()
  expect screen.press("{to_house}w").contains("Nothing has flooded.")
  _ = screen.press("ew")
  expect screen.state.cursor == square_at(17, 10)
}

test "a storm of your own falls on both neighborhoods" {
  var screen = Screen.new()
  shown = screen.press("s0{up}{up}++{right}{right}{up}]")
  expect shown.contains("From 0:12 to 0:18, 5 mm/h")
  expect shown.contains("In all, 1.6 mm over 0:18, or 15,120 L")
  expect liters_shown(screen.press("se"), "Rained") == [15_120, 15_120]
}

test "looking at the storm only pauses it, and changing it starts again" {
  var screen = Screen.new()
  _ = screen.press(" ")
  _ = screen.wait(10)
  _ = screen.press("s{right}")
  expect screen.wait(10).contains("0:01 of 1:40   60×   paused")
  expect liters_shown(screen.press("{up}s"), "Rained") == [0, 0]
}

test "fixes and dye stay when the storm or the layout changes" {
  var screen = Screen.new()
  _ = screen.press("t{to_house}bve")
  before = copy screen.state.study
  _ = screen.press(each("s2", "s3", "s]", "s2u", "l+", "l5"))
  after = screen.state.study
  expect after.tick == 0 and after.yours.water.rained == 0 and after.your_floods.deepest_mm() == 0
  expect after.fixes() == before.fixes() and after.dyed == before.dyed
}

test "the storm's bars are as tall as their rain, in rows of 10 mm an hour" {
  var screen = Screen.new()
  (page_up, page_down) = ("\x1b[5~", "\x1b[6~")
  shown = screen.press("s0{page_up}{down}{right}{page_up.repeat(3)}{page_down}")
  expect screen.state.study.storm.rates[..3] == [20, 50, 0]
  whole_blocks = [6, 9, 12].map(column => {
    shown.lines().count(line => line.char_list().get(column) == '█')
  })

  expect whole_blocks == [2, 5, 0]
}

test "a bar stops at no rain and at the heaviest" {
  var screen = Screen.new()
  expect screen.press("s0-").contains("From 0:00 to 0:05, 0 mm/h")
  expect screen.press("{up.repeat(61)}{"[".repeat(5)}").contains("From 0:00 to 0:01, 300 mm/h")
}

test "a larger pipe to the creek eases the flood, in both neighborhoods" {
  var screen = Screen.new()
  _ = screen.press("e")
  before = screen.state.study.untouched_floods.deepest_mm()
  expect screen.press("l8\r{down.repeat(4)}").contains("Pipe of 160 L/s, runs south")
  expect screen.state.study.tick == 0
  _ = screen.press("le")
  expect screen.state.study.untouched_floods.deepest_mm() < before - 50
  expect screen.state.study.yours == screen.state.study.untouched
}

fn Screen.run_to(edit self, minute: Size) {
  @state.advance(minute * grid.ticks_per_minute - @state.study.tick)
}

// From the corner, this makes the five squares to the creek size 9, and leaves the pen down.
const widen_outfall = "l9\r{down.repeat(4)}"
const back_to_corner = "l{up.repeat(4)}"

test "widening the outfall at 0:30 carries on from there, and is in the next run from its start" {
  var screen = Screen.new(), unchanged = Screen.new()
  screen.run_to(30)
  expect screen.press(" {widen_outfall}").contains("This pipe now carries 240 L/s.")
  expect screen.press("").contains("Pipe of 240 L/s, runs south")
  _ = screen.press(back_to_corner)
  shown = screen.wait(3)
  expect shown.contains("0:30 of 1:40   60×   paused") and shown.contains("Here: paving, drain")
  expect shown.contains("Depth        28.9 cm    28.9 cm")
  expect shown.contains("240 L/s     25% full   25% full")
  expect liters_shown(shown, "Stored") == [124_534, 124_534]
  expect liters_shown(shown, "Discharged") == [55_428, 55_428]

  screen.run_to(40)
  unchanged.run_to(40)
  expect screen.press("").contains("Depth        23.0 cm    23.0 cm")
  expect unchanged.press("").contains("Depth        29.9 cm    29.9 cm")

  ended = screen.press("e")
  expect ended.contains("Peak         28.9 cm    28.9 cm")
  expect ended.contains("Flooded       550 m²     550 m²")
  expect liters_shown(ended, "Discharged") == [182_095, 182_095]

  again = screen.press("re")
  expect again.contains("Peak         15.1 cm    15.1 cm")
  expect again.contains("Flooded       250 m²     250 m²")
  expect liters_shown(again, "Discharged") == [182_193, 182_193]
}

test "a tank's water and the dye carry on through a resize" {
  var screen = Screen.new()
  _ = screen.press("{up.repeat(9)}{right.repeat(3)}v{left.repeat(3)}{down.repeat(10)}t{up}")
  screen.run_to(25)
  shown = screen.press("{widen_outfall}{back_to_corner}{down}")
  expect shown.contains("Tank holds 15,000 of 15,000 L")
  expect liters_shown(shown, "Dyed") == [3_744, 3_744]

  ended = screen.press("{up}e")
  expect ended.contains("Peak         22.0 cm    25.0 cm")
  expect ended.contains(" violet         1.1%       1.5%")
  expect liters_shown(ended, "Discharged") == [173_235, 182_165]
}

test "narrowing the outfall at 0:05 deepens the flood" {
  var screen = Screen.new()
  screen.run_to(5)
  shown = screen.press("l{down}{down}2")
  expect shown.contains("0:05 of 1:40") and shown.contains("This pipe now carries 20 L/s.")
  ended = screen.press("l{up}{up}e")
  expect ended.contains("Peak         32.9 cm") and ended.contains("Depth        23.6 cm")
  expect liters_shown(ended, "Discharged") == [117_561, 117_561]
}

test "narrowing a full pipe loses no water, and leaves it full" {
  var screen = Screen.new()
  screen.run_to(30)
  shown = screen.press("l1l")
  expect shown.contains("0:30 of 1:40") and shown.contains("10 L/s     pipe full  pipe full")
  expect shown.contains("Depth        28.9 cm    28.9 cm")
  expect liters_shown(shown, "Stored") == [124_534, 124_534]
}

test "u takes back a resize, and the run carries on as if it had never been" {
  var screen = Screen.new()
  screen.run_to(5)
  expect screen.press("l{down}{down}9").starts_with("Where the Drains Back Up* ")
  shown = screen.press("u")
  expect shown.starts_with("Where the Drains Back Up ") and shown.contains("0:05 of 1:40")
  expect marks_at(shown, square_at(17, 12)) == "↓4"
  ended = screen.press("l{up}{up}e")
  expect ended.contains("Peak         30.2 cm")
  expect liters_shown(ended, "Discharged") == [181_135, 181_135]
}

test "u takes back the pen's resizes one square at a time, wherever the cursor is" {
  var screen = Screen.new()
  screen.run_to(20)
  _ = screen.press("{widen_outfall}\r{right}")
  for sizes in ["99994", "99944", "99444", "94444", "54444"] {
    shown = screen.press("u")
    expect shown.contains("0:20 of 1:40")
    for at, size in sizes.char_list() {
      expect marks_at(shown, square_at(17, 10 + at)).ends_with("{size}")
    }
  }

  expect screen.press("u").contains("There's nothing to undo.")
}

test "any change to the layout but a resize starts again, and so does taking it back" {
  var screen = Screen.new()
  screen.run_to(20)
  keys = each("{right}9", "{down}{down}0", "{down}{down}m", "5\r{right}", "+", "g", "n")
  expect screen.press("l{keys}").contains("0:00 of 1:40")
  screen.run_to(20)
  _ = screen.press("u")
  expect screen.state.study == App.new().study
}

test "once the run is over, a resize goes to 0:00, and so does taking it back" {
  var screen = Screen.new()
  shown = screen.press("el9")
  expect shown.contains("0:00 of 1:40") and shown.contains("This pipe now carries 240 L/s.")
  expect screen.state.study == screen.state.study.rewound()
  _ = screen.press("lelu")
  expect screen.state.study == App.new().study
}

test "giving a pipe the size that it has changes nothing, even once the run is over" {
  var screen = Screen.new()
  screen.run_to(each(20, 100))
  before = copy screen.state.study
  expect not screen.press("l{down}{down}4").contains("now carries")
  expect screen.press("u").contains("There's nothing to undo.") and screen.state.study == before
}

type Ticks = Int where 0 <= it <= 20
type OutfallRow = Int where 10 <= it <= 14
type Trial = resize(OutfallRow, PipeSize) | take_back | wait(Ticks)

test "no resizes or undos move the clock or a peak, and a rewind has just their sizes" (
  trials: List<Trial>,
) {
  set_time_limit(120s)
  var screen = Screen.new()
  screen.state.set_storm(storm.Storm.of([300], 60))
  screen.state.advance(40)
  _ = screen.press("l")
  var plans: List<layout.Layout> = [sample.neighborhood()]
  for trial in trials {
    if trial is :wait(ticks) { screen.state.advance(ticks) }
    before = copy screen.state.study
    if before.is_over() { break }
    match trial {
      :resize(row, size) => {
        screen.state.cursor = square_at(17, row)
        _ = screen.press("{size}")
        var plan = copy plans[plans.size - 1]
        lay(edit plan, size, [(17, row)])
        if plans.last() != plan { plans.push(plan) }
      }
      :take_back => {
        _ = screen.press("u")
        plans.truncate(max(plans.size - 1, 1))
      }
      :wait(_) => {}
    }

    after = screen.state.study
    expect after.tick == before.tick and after.layout() == plans.last()
    expect after.your_floods == before.your_floods
      and after.untouched_floods == before.untouched_floods
  }

  _ = screen.press("lr")
  always_so = work.Work { layout: plans[plans.size - 1], storm: screen.state.study.storm }
  expect screen.state.study == always_so.new_study()
}

test "the layout screen says which changes start the storm again" {
  var screen = Screen.new()
  shown = screen.press("l")
  expect shown.contains("Any change but resizing")
    and shown.contains("a pipe starts the storm again.")
}

test "a neighborhood can be laid out from nothing, and its dye reaches the creek" {
  var screen = Screen.new()
  _ = screen.press("lnr{down}pd3")
  expect screen.press("").contains("Pipe of 30 L/s, dead end")
  _ = screen.press("\r{down.repeat(3)}\r{up.repeat(3)}")
  expect screen.press("").contains("Pipe of 30 L/s, runs south")
  _ = screen.press("{up}{escape}ve")
  expect screen.state.study.yours.dye.ml.discharged > 600_000
}

test "paving over a roof takes its barrel and dye, and undo brings them back" {
  var screen = Screen.new()
  _ = screen.press("{to_house}bv")
  before = copy screen.state.study
  _ = screen.press("lp")
  expect screen.state.study.fixes().count(:barrel) == 3 and screen.state.study.dyed.size == 3
  _ = screen.press("nuu")
  expect screen.state.study.layout() == before.layout()
  expect screen.state.study.fixes() == before.fixes()
  expect screen.state.study.dyed == before.dyed
  expect screen.press("u").contains("nothing to undo")
}

test "undo leaves a tank that was added after the change" {
  var screen = Screen.new()
  _ = screen.press("l9l{up}tlu")
  expect screen.state.study.layout() == App.new().study.layout()
  expect screen.state.study.fixes().count(:tank) == 1
}

test "undo drops a tank or dye that the old layout has no place for" {
  var screen = Screen.new()
  _ = screen.press(each("{to_house}lplt", "lrlbv"))
  expect screen.state.study.fixes() != App.new().study.fixes()
  _ = screen.press("lu")
  expect screen.state.study == App.new().study
}

// The square at the cursor after these keys, which starts as a drain in paving, 38 cm up.
fn laid_out(keys: Str) -> Plot {
  var screen = Screen.new()
  _ = screen.press("l{keys}")
  screen.state.study.layout().plots[sample.low_corner]
}

test "each of the layout's keys changes just its own part of the square" {
  corner = Plot { cover: :paving, height: 380, pipe: Pipe { size: 5, opening: :drain } }
  for (keys, expected) in [
    ("", corner),
    ("g", Plot { ..corner, cover: :lawn }),
    ("gp", corner),
    ("r", Plot { ..corner, cover: :roof, pipe: Pipe { size: 5 } }),
    ("7", Plot { ..corner, pipe: Pipe { size: 7, opening: :drain } }),
    ("0", Plot { ..corner, pipe: none }),
    ("m", Plot { ..corner, pipe: Pipe { size: 5, opening: :manhole } }),
    ("c", Plot { ..corner, pipe: Pipe { size: 5 } }),
    ("0d", Plot { ..corner, pipe: Pipe { size: 2, opening: :drain } }),
    ("+=", Plot { ..corner, height: 480 }),
    ("-", Plot { ..corner, height: 330 }),
  ] {
    expect laid_out(keys) == expected
  }
}

test "a tool that can't be used says why, and changes nothing" {
  (setup, key, reason) = each(
    ("r", "d", "can't go under a roof"),
    ("r", "m", "can't go under a roof"),
    ("0", "c", "no pipe here to cap"),
    ("-------", "-", "can't go below the creek's bank"),
  )

  var screen = Screen.new()
  _ = screen.press("l{setup}")
  before = copy screen.state.study
  expect screen.press(key).contains(reason) and screen.state.study == before
}

test "the layout's maps have each pipe's way and size, and the ground's height" {
  var screen = Screen.new()

  // This adds a spur on the east side, and a pipe that joins nothing.
  pipes = screen.press("l{right}1{down}1{right.repeat(2)}9")
  for (column, row, marks) in [
    (17, 12, "↓4"),
    (8, 10, "→3"),
    (18, 11, "←1"),
    (20, 11, "×9"),
    (17, 8, "○4"),
    (16, 10, "#5"),
  ] {
    expect marks_at(pipes, square_at(column, row)) == marks
  }

  heights = screen.press("\t")
  expect marks_at(heights, sample.low_corner) == " 3" and marks_at(heights, 0) == "15"
}

const unfed = "No drain feeds this pipe"

test "a relief pipe is shown running the way of its overflow, and as fed" {
  var screen = Screen.new()
  expect not screen.press("l9\r").contains(unfed)
  _ = screen.press("{right.repeat(4)}{down.repeat(4)}\r")
  for key in [up, up, up, up, left, left, left] { expect not screen.press(key).contains(unfed) }
  shown = screen.press("")
  expect screen.state.cursor == square_at(18, 10) and shown.contains("Pipe of 240 L/s, runs east")
  for column in 18..=20 { expect marks_at(shown, square_at(column, 10)) == "→9" }
  expect marks_at(shown, square_at(21, 10)) == "↓9"
  expect screen.press(left).contains("Pipe of 240 L/s, runs south")
}

test "a spur with no drain says that none feeds it, and leaves the flood as it was" {
  var screen = Screen.new()
  expect not screen.press("l{right}").contains(unfed)
  expect screen.press("4m").contains(unfed)
  expect not screen.press("d").contains(unfed)
  expect not screen.press("u{left}").contains(unfed)
  _ = screen.press("le")
  expect screen.state.study.your_floods.peaks[sample.low_corner].depth_mm() == 302
}

test "a drain that's level with the creek's bank still feeds its pipe" {
  var screen = Screen.new()
  expect not screen.press("ln{"-".repeat(10)}d").contains(unfed)
  expect screen.state.study.layout().plots[sample.low_corner].height == 0
  expect screen.press("c").contains(unfed)
}

test "quitting asks first once the layout has changed" {
  var screen = Screen.new()
  expect screen.press("lgq").contains("Press q again") and not screen.session.has_quit()
  _ = screen.press("{up}q")
  expect not screen.session.has_quit()
  _ = screen.press("q")
  expect screen.session.has_quit()
}

test "the storm runs on while q asks, and any other key does what it usually does" {
  var screen = Screen.new()
  _ = screen.press("t q")
  shown = screen.wait(10)
  expect shown.contains("0:01 of 1:40") and shown.contains("Press q again")
  expect shown.contains("Space run  e end")
  expect not screen.press("f").contains("Press q again") and screen.state.speed is :fast
}

test "quitting names what would be lost" {
  var screen = Screen.new()
  (keys, work) = each(
    ("lgq", "layout"),
    ("s0sq", "storm"),
    ("lgls0q", "layout and storm"),
    ("tq", "fixes"),
    ("{to_house}vq", "dye"),
    ("lgls0st{to_house}vq", "layout, storm, fixes and dye"),
  )

  shown = screen.press(keys)
  expect shown.contains("Your {work} won't be kept. Press q again to quit.")
  expect shown.starts_with("Where the Drains Back Up* ")
}

test "a run isn't unsaved work, and nor is a change that's been put back by hand" {
  var screen = Screen.new()
  shown = screen.press(each("e", "tt", "{to_house}vbvb", "lgp", "s21"))
  expect shown.starts_with("Where the Drains Back Up ")
  _ = screen.press("q")
  expect screen.session.has_quit()
}

test "u takes back the storm's changes one at a time, and q asks until they're all gone" {
  var screen = Screen.new()
  expect screen.press("s").contains("u undo")
  expect screen.press("{up}2q").contains("Your storm won't be kept")
    and not screen.session.has_quit()
  expect screen.press("u").contains("From 0:00 to 0:05, 10 mm/h")
  expect screen.state.study.storm == storm.Storm.of([10, 15, 40, 75, 90, 55, 25, 10], 5)
  shown = screen.press("u")
  expect shown.contains("From 0:00 to 0:05, 5 mm/h") and shown.contains("236,160 L")
  expect screen.press("u").contains("There's nothing to undo.")
  _ = screen.press("q")
  expect screen.session.has_quit()
}

const storm_keys = [up, down, right, "+", "[", "]", "0", "1", "2", "3"]
const layout_keys = [up, "p", "g", "5", "+", "n"]

fn is_new_map(choice: u8) -> Bool { layout_keys[choice % layout_keys.size] == "n" }

type Edit = to_storm(u8) | to_layout(u8) | undo_storm | undo_layout

test "the storm and the layout each go back through all that they've been" (edits: List<Edit>) {
  set_time_limit(120s)
  var screen = Screen.new()
  var storms: List<storm.Storm> = [screen.state.study.storm]
  var layouts: List<layout.Layout> = [screen.state.study.layout()]
  for change in edits {
    _ = screen.press(match change {
      :to_storm(choice) => "s{storm_keys[choice % storm_keys.size]}s"
      :to_layout(choice) => "l{layout_keys[choice % layout_keys.size]}l"
      :undo_storm => "sus"
      :undo_layout => "lul"
    })

    study = screen.state.study
    match change {
      :to_storm(_) => if storms.last() != study.storm { storms.push(study.storm) }

      // A new map counts as a change, even if the old one was just as bare.
      :to_layout(choice) => if layouts.last() != study.layout() or is_new_map(choice) {
        layouts.push(study.layout())
      }
      :undo_storm => storms.truncate(max(storms.size - 1, 1))
      :undo_layout => layouts.truncate(max(layouts.size - 1, 1))
    }

    expect storms.last() == study.storm and layouts.last() == study.layout()
  }

  _ = screen.press("q")
  expect screen.session.has_quit() == (storms.last() == storms[0] and layouts.last() == layouts[0])
}

test "the keys fit in the smallest window" {
  expect key_help(each(Mode.all)).all(line => line.char_count() <= window.columns)
}

test "each screen lists all of its keys, with those that save and open" {
  var screen = Screen.new()
  screen.state.mode = each(Mode.all)
  shown = screen.press("")
  expect key_help(screen.state.mode).all(line => shown.contains(line))
  expect shown.contains(
    if screen.state.mode is :reading_help { "S/O save or open" } else { "S save  O open" }
  )
}

test "? explains the map, and any key goes back" {
  var screen = Screen.new()
  expect screen.press("?").contains("On a pipe, it takes the overflow and empties later.")
  expect screen.press("t").contains("Yours, now") and screen.state.study == App.new().study
}

// Pressing e in a long storm would make each run slow, so time passes by frames here.
const any_keys = [up, down, right, "\x1b[D", "\x1b[5~", "\x1b[6~", escape, "\r", "\t"]
  + " rfuwvbgtsl?pdmcn+-[]01239".char_list().map(key => "{key}")

test "no keys leave dye off a roof, or a fix where it can't go" (choices: List<u8>, start: Square) {
  set_time_limit(120s)
  var screen = Screen.new(130, 24)
  screen.state.cursor = start
  screen.state.advance(20)
  for choice in choices {
    screen.session.advance(app.frame_time)
    _ = screen.press(any_keys[choice % any_keys.size])
    study = screen.state.study
    expect study.dyed.all(roof => study.layout().is_roof(roof))
    expect Set.of(study.dyed).size == study.dyed.size
    expect study.fixes().suited_to(study.layout()) == study.fixes()
  }
}

test "every screen can be drawn at any size" (columns: u8, rows: u8, mode: Mode, lens: app.Lens) {
  var screen = Screen.new(Int(columns), Int(rows))
  (screen.state.mode, screen.state.lens) = (mode, lens)
  _ = screen.press("")
}
