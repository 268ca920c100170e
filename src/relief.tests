// Relief pipes: on one street, in generated networks, and in the sample's cloudburst.
import ./fixes { Fixes }
import ./flow
import ./grid { square_at }
import ./layout { Pipe, PipeSize }
import ./layout_screen { direction_at }
import ./model { Model }
import ./plans { add_drains, add_manholes, block, lay, mirror, mirrored, with_detour }
import ./sample { low_corner }
import ./sewer { Sewer }
import ./streets {
  in_a_downpour, lower_drain, manhole, moved, pipe_discharge, spilled, street, with_fix,
}
import ./studies { finished, started }
import ./turns { Turns }
import ./water { Water }

test "a relief pipe that's a longer way to the creek takes just what the shortest can't" {
  (size, by_shortest, by_relief) = each((1, 30, 45), (2, 60, 15), (3, 75, 0))
  var plan = street(size)
  lay(edit plan, 9, [(6, 5), (7, 5), (7, 14)])
  water = in_a_downpour(plan)
  expect pipe_discharge(water) == by_shortest and spilled(water, manhole) == 0
  expect moved(water, :pipe(square_at(7, 14)), :creek) == by_relief
  expect direction_at(Model.new(plan).sewer, square_at(6, 5)) == :east
}

// A relief pipe of this size leaves the street's own three squares above the manhole.
fn relieved_upstream(size: PipeSize) -> Layout {
  var plan = street(1)
  lay(edit plan, size, [(6, 3), (7, 3), (7, 14)])
  plan
}

test "a manhole only spills what a relief pipe further up can't take" {
  (size, by_relief, by_manhole) = each((9, 45, 0), (2, 45, 0), (1, 30, 15))
  water = in_a_downpour(relieved_upstream(size))
  expect pipe_discharge(water) == 30 and spilled(water, manhole) == by_manhole
  expect moved(water, :pipe(square_at(7, 14)), :creek) == by_relief
}

test "a tank takes nothing from its pipe while a relief pipe further up has room" {
  (built, dry) = with_fix(relieved_upstream(2), manhole, :tank, 0, 0)
  var water = dry, turns = Turns.new()
  for tick in 0..200 {
    built.step(edit water, edit turns, 60, tick)
    expect moved(water, :pipe(square_at(5, 5)), :store(manhole)) == 0
  }
}

test "water that has a relief pipe leaves room for a drain further down that has none" {
  var plan = relieved_upstream(9)
  add_drains(edit plan, [lower_drain])
  water = in_a_downpour(plan)
  expect moved(water, :surface(lower_drain), :pipe(lower_drain)) == 30
  expect moved(water, :pipe(square_at(7, 14)), :creek) == 75 and spilled(water, manhole) == 0
}

test "a relief pipe can rejoin its main below the narrow place" {
  var plan = street(9)
  lay(edit plan, 1, [(5, 7)])
  lay(edit plan, 2, [(6, 5), (7, 5), (7, 9), (6, 9)])
  water = in_a_downpour(plan)
  expect pipe_discharge(water) == 75 and spilled(water, manhole) == 0
}

// The lower drain alone is too much for the street's pipe. A relief pipe leaves from the upper one.
fn relieved_at_top(size: PipeSize, column: Int) -> Layout {
  var plan = street(9)
  lay(edit plan, 1, [(5, 11), (5, 14)])
  add_drains(edit plan, [lower_drain])
  lay(edit plan, size, [(6, 2), (column, 2), (column, 14)])
  plan
}

test "a line with a drain on it turns round to relieve a main, if its own water fits" {
  water = in_a_downpour(relieved_at_top(9, 7))
  expect pipe_discharge(water) == 30 and moved(water, :pipe(square_at(7, 14)), :creek) == 120
  expect direction_at(Model.new(relieved_at_top(9, 7)).sewer, manhole) == :north
  expect direction_at(Model.new(relieved_at_top(2, 7)).sewer, manhole) == :south
}

test "a line turns round into a relief pipe that a branch with a drain joins further down" {
  var plan = relieved_at_top(9, 7)
  lay(edit plan, 9, [(8, 8), (9, 8)])
  add_drains(edit plan, [square_at(9, 8)])
  expect direction_at(Model.new(plan).sewer, manhole) == :north
}

test "a line keeps its shortest way if the main below has relief of its own, or needs none" {
  var roomy = relieved_at_top(9, 7)
  lay(edit roomy, 3, [(5, 11), (5, 14)])
  for plan in [relieved_at_top(9, 6), roomy] {
    sewer = Model.new(plan).sewer
    for row in 2..grid.rows { expect direction_at(sewer, square_at(5, row)) == :south }
  }
}

test "a pipe between two mains runs toward the one with more room, even if that's further" {
  (own_size, other_size, expected) = each((1, 9, (30, 120)), (9, 1, (120, 30)))
  var plan = street(own_size)
  plan.plots[manhole].pipe = Pipe { size: 9 }
  lay(edit plan, 9, [(9, 2), (9, 6)])
  lay(edit plan, other_size, [(9, 7), (9, 14)])
  add_drains(edit plan, [square_at(9, 2)])
  lay(edit plan, 9, [(6, 6), (7, 6), (7, 5), (8, 5)])
  water = in_a_downpour(plan)
  expect (pipe_discharge(water), moved(water, :pipe(square_at(9, 14)), :creek)) == expected
}

test "widening a relief pipe while it rains turns a line round, as if it had always been wide" {
  (narrow, wide) = (relieved_at_top(2, 7), relieved_at_top(9, 7))
  var model = Model.new(narrow), water = in_a_downpour(narrow), turns = Turns.new()
  for square, plot in wide.plots {
    if plot.pipe is some(pipe) { model.resize_pipe(edit water, square, pipe.size) }
  }

  expect model == Model.new(wide) and direction_at(model.sewer, manhole) == :north
  for tick in 0..200 { model.step(edit water, edit turns, 60, tick) }
  expect pipe_discharge(water) == 30 and moved(water, :pipe(square_at(7, 14)), :creek) == 120
}

// Keeps every drain taking all that it can, and the street empty over every manhole and on the
// `dry` squares. Returns the last tick's water.
fn after_downpour(plan: Layout, ticks: Size, dry: [Square] = []) -> Water {
  sewer = Sewer.new(plan)
  var water = Model.new(plan).dry_water()
  for _ in 0..ticks {
    water.rain(75)
    for square, plot in plan.plots {
      if plot.has(:manhole) or dry.has(square) { water.move_all(:surface(square), :soil) }
    }

    flow.run_pipes(edit water, sewer, plan, Fixes {})
    flow.take_in_drains(edit water, plan)
  }

  water
}

fn piped_to_creek(water: Water) -> Int {
  water.moves.sum(move => if move.to is :creek { move.liters } else { 0 })
}

type LegSize = Int where 1 <= it <= 4
type Column = Int where 0 <= it < 7

// Five drains feed a wide pipe from west to east, and these legs run from that to the creek.
fn comb(legs: [LegSize?; 7], entry: Column, gap: Int) -> Layout {
  var plan = Layout.empty()
  lay(edit plan, 7, [(gap * entry, 5), (gap * entry, 9)])
  add_drains(edit plan, block((gap * entry, 5), (gap * entry, 9)))
  lay(edit plan, 7, [(0, 10), (gap * 6, 10)])
  for at, leg in legs {
    if leg is some(size) { lay(edit plan, size, [(gap * at, 11), (gap * at, 14)]) }
  }

  plan
}

test "any number of pipes to the creek carry as much as one of their summed size" (
  legs: [LegSize?; 7],
  entry: Column,
  are_side_by_side: Bool,
) {
  water = after_downpour(comb(legs, entry, if are_side_by_side { 1 } else { 2 }), 200)

  // The wide pipe carries 120 L/s, and sizes 1 to 4 carry 10 to 40.
  expect piped_to_creek(water) == 3 * min(legs.sum(size => 10 * (size else 0)), 120)
}

test "manholes only spill what no pipe to the creek has room for" (
  legs: [LegSize?; 7],
  entry: Column,
) {
  var plan = comb(legs, entry, 2)

  // Each leg is wide as far as its manhole, so it takes more than it can pass on.
  for at, leg in legs {
    if leg is none { continue }
    lay(edit plan, 7, [(2 * at, 11), (2 * at, 12)])
    add_manholes(edit plan, [square_at(2 * at, 12)])
  }

  water = after_downpour(plan, 200)
  expect piped_to_creek(water) == 3 * min(legs.sum(size => 10 * (size else 0)), 120)
}

type Offset = Int where 0 <= it <= 3
type Row = Int where 9 <= it <= 14

// A main runs down column 10 from its drains, and has a narrow stretch.
data Main { more_drains: Offset, narrow_from: Row, more_narrow: Offset, narrow_size: LegSize }

// A relief pipe leaves it from row 8, and winds down the four columns beside it. It ends at the
// creek, or else goes back into the main on the row above that.
data Relief { size: PipeSize, bends: [Offset; 5], rejoins: Bool, is_to_west: Bool }

fn Main.laid_out(self) -> Layout {
  var plan = Layout.empty()
  lay(edit plan, 7, [(10, 4), (10, 14)])
  lay(edit plan, @narrow_size, [(10, @narrow_from), (10, min(@narrow_from + @more_narrow, 14))])
  add_drains(edit plan, block((10, 4), (10, 4 + @more_drains)))
  plan
}

fn Relief.squares(self) -> List<Square> {
  var squares = List<Square>(), from = 0
  for at, to in @bends[..] + [if @rejoins { 0 } else { @bends[4] }] {
    for offset in min(from, to)..=max(from, to) {
      squares.push(square_at(if @is_to_west { 9 - offset } else { 11 + offset }, 8 + at))
    }

    from = to
  }

  if not @rejoins {
    squares.push(square_at(if @is_to_west { 9 - from } else { 11 + from }, 14))
  }

  squares
}

test "dry drains take nothing from what a relief pipe carries, wherever on it they are" (
  main: Main,
  relief: Relief,
  drains: [u8; 3],
) {
  var plan = main.laid_out()
  squares = relief.squares()
  for square in squares { plan.plots[square].pipe = Pipe { size: relief.size } }
  without_drains = piped_to_creek(after_downpour(plan, 100))
  add_drains(edit plan, drains.map(choice => squares[choice % squares.size]))
  expect piped_to_creek(after_downpour(plan, 100, dry: squares)) >= without_drains
}

fn corner_peak_mm(plan: Layout) -> Int {
  finished(started(plan)).your_floods.peaks[low_corner].depth_mm()
}

test "a relief pipe beside the sample's outfall does as much as widening that" {
  var widened = sample.neighborhood(), relieved = sample.neighborhood()
  lay(edit widened, 5, [(17, 11), (17, 14)])
  lay(edit relieved, each(2, 9), [(18, 10), (18, 14)])
  expect corner_peak_mm(widened) == 273 and (corner_peak_mm(relieved) - 273).abs() <= 10
}

test "a relief pipe that's a longer way to the creek eases the flood" {
  (size, peak_mm) = each((9, 151), (4, 237))
  expect (corner_peak_mm(with_detour(size)) - peak_mm).abs() <= 10
}

test "a drain on a relief pipe doesn't stop it from relieving the corner" {
  size = each(4, 9)
  var drained = with_detour(size)
  (first, last) = each((18, 18), (19, 19), (20, 20), (18, 20))
  add_drains(edit drained, block((first, 10), (last, 10)))
  expect corner_peak_mm(drained) <= corner_peak_mm(with_detour(size)) + 2
}

test "drains anywhere on a relief pipe beside the sample's outfall don't stop it" {
  set_time_limit(120s)
  var plan = sample.neighborhood()
  lay(edit plan, 2, [(18, 10), (18, 14)])
  for row in 10..=14 {
    if each(false, true) { add_drains(edit plan, [square_at(18, row)]) }
  }

  expect corner_peak_mm(plan) <= 273 + 10
}

test "two drains at the foot of a large relief pipe don't stop it" {
  var plan = sample.neighborhood()
  lay(edit plan, 9, [(17, 10)])
  lay(edit plan, 4, [(18, 10), (18, 14)])
  without_drains = corner_peak_mm(plan)
  add_drains(edit plan, block((18, 13), (18, 14)))
  expect without_drains == 237 and corner_peak_mm(plan) <= without_drains + 10
}

test "a drain on one leg of a relief pipe that forks doesn't stop it" {
  var plan = sample.neighborhood()
  lay(edit plan, 9, [(17, 10)])
  lay(edit plan, 2, [(18, 10), (18, 14)])
  lay(edit plan, 2, [(18, 11), (21, 11), (21, 14)])
  lay(edit plan, 4, [(18, 10), (18, 11)])
  without_drains = corner_peak_mm(plan)
  add_drains(edit plan, [square_at(each(18, 21), 13)])
  expect corner_peak_mm(plan) <= without_drains + 2
}

fn corner_mm_and_discharge(plan: Layout) -> (Int, Int) {
  study = finished(started(plan))
  (study.your_floods.peaks[low_corner].depth_mm(), study.yours.water.liters.discharged)
}

test "a drain on a side branch undoes most of a relief pipe" {
  var plan = with_detour(9)
  expect corner_peak_mm(plan) == 151
  add_drains(edit plan, [square_at(19, 9)])
  expect corner_mm_and_discharge(plan) == (285, 181_837)
}

test "the top of a main only turns round into a relief pipe that's wide enough for its drains" {
  (size, expected) = each((2, (300, 181_242)), (9, (282, 181_654)))
  var plan = sample.neighborhood()
  lay(edit plan, size, [(18, 1), (21, 1), (21, 14)])
  expect corner_mm_and_discharge(plan) == expected
}

test "a narrow relief pipe that's joined to the top of its main floods alike with a drain on it" {
  var plan = sample.neighborhood()
  lay(edit plan, 9, [(8, 1), (12, 1), (12, 14)])
  lay(edit plan, 1, [(18, 1), (18, 14)])
  if each(false, true) { add_drains(edit plan, [square_at(18, 10)]) }
  record = finished(started(plan)).your_floods
  expect record.peaks[low_corner].depth_mm() == 104 and record.area_m2() == 100
}

test "a relief pipe that takes its drains' water to the creek in two places counts as a main" {
  var plan = sample.neighborhood()
  lay(edit plan, 4, [(18, 9), (18, 14)])
  lay(edit plan, 6, [(18, 8), (20, 8), (20, 14)])
  add_drains(edit plan, [square_at(18, 10), square_at(20, 14)])
  expect corner_mm_and_discharge(plan) == (166, 182_492)
}

test "a pipe with a drain isn't taken for a relief pipe if the main has relief already" {
  var plan = sample.neighborhood()
  lay(edit plan, 2, [(18, 10), (21, 10), (21, 14)])
  add_drains(edit plan, [square_at(21, 11)])
  lay(edit plan, 9, [(18, 4), (22, 4), (22, 14)])
  expect corner_mm_and_discharge(plan) == (219, 182_475)
}

test "a drain can cost a relief pipe a little if that's the shortest way for other pipes" {
  var plan = sample.neighborhood()
  lay(edit plan, 9, [(14, 10)])
  lay(edit plan, 6, [(14, 11), (14, 14)])
  expect corner_peak_mm(plan) == 147
  add_drains(edit plan, [square_at(14, 11)])
  expect corner_peak_mm(plan) == 159
}

test "widening a pipe can deepen a flood, by turning relief pipes round" {
  var plan = sample.neighborhood()
  lay(edit plan, 9, [(17, 10)])
  lay(edit plan, 9, [(8, 7), (16, 7)])
  lay(edit plan, 9, [(7, 11), (7, 14)])
  expect corner_peak_mm(plan) == 230
  lay(edit plan, 6, [(17, 11)])
  expect corner_peak_mm(plan) == 254
}

test "a layout with relief pipes and its mirror image flood alike" {
  var plan = with_detour(2)
  lay(edit plan, 3, [(18, 5), (22, 5), (22, 14)])
  lay(edit plan, 1, [(12, 11), (12, 14)])
  lay(edit plan, 4, [(8, 3), (10, 3)])
  peaks = finished(started(plan)).your_floods.peaks
  opposites = finished(started(mirrored(plan))).your_floods.peaks
  for square, peak in peaks {
    expect (peak.depth_mm() - opposites[mirror(square)].depth_mm()).abs() <= 2
  }
}

test "dye follows the water down a relief pipe, and doesn't change where that goes" {
  plan = with_detour(4)
  var dyed = started(plan, dyed: plan.buildings().join([])), clear = started(plan)
  dyed.advance(25 * grid.ticks_per_minute)
  clear.advance(25 * grid.ticks_per_minute)
  expect dyed.yours.water == clear.yours.water and dyed.yours.turns == clear.yours.turns
  for square in [square_at(18, 10), square_at(21, 14)] {
    expect dyed.yours.dye_per_mille(:pipe(square)) > 200
  }
}
