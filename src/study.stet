// The residents' neighborhood and the untouched one, side by side in one storm.
import ./fixes { Fix, Fixes }
import ./floods { Floods }
import ./grid { Square, square_count }
import ./layout { Layout, PipeSize }
import ./model { Model }
import ./run { Run }
import ./storm { Storm }

pub type Study {
  pub readonly storm: Storm,
  // These are in order, so the order in which they were dyed makes no difference.
  pub readonly dyed: List<Square>,
  pub readonly tick: Size = 0,
  pub readonly yours: Run,
  pub readonly untouched: Run,
  pub readonly your_floods: Floods,
  pub readonly untouched_floods: Floods,
}
  // Each has had exactly the rain of this storm so far.
  claim @yours.water.rained == @storm.fallen_before(@tick) * square_count
  claim @untouched.water.rained == @storm.fallen_before(@tick) * square_count
  // The untouched one is the same neighborhood with nothing added.
  claim identical(@untouched.model.layout, @yours.model.layout)
  claim every fix in @untouched.model.fixes.on { fix is none }
  // Only roofs are dyed, and none of them twice over.
  claim every roof in @dyed { @yours.model.layout.plots[roof].cover is :roof }
  claim run.has_no_repeats(@dyed)

// A study begins dry, just before the storm. To change the storm, or more of the layout than a
// pipe's size, begin another. Any dye on a square that's no longer a roof is dropped.
pub fn Study.new(layout: Layout, fixes: Fixes, storm: Storm, dyed: [Square]) -> Study {
  claim every square: Square {
    result.dyed.has(square) == (dyed.has(square) and layout.is_roof(square))
  }

  claim every square: Square {
    result.your_floods.peaks[square].liters == 0
      and result.untouched_floods.peaks[square].liters == 0
  }

  var dyed_roofs = List<Square>()
  for square in dyed {
    if layout.is_roof(square) { dyed_roofs.push_unique(square) }
  }

  Study {
    storm,
    dyed: dyed_roofs.sorted(),
    yours: Run.new(Model.new(layout, fixes)),
    untouched: Run.new(Model.new(layout)),
    your_floods: Floods.new(),
    untouched_floods: Floods.new(),
  }
}

pub fn Study.layout(self) -> read Layout { @yours.model.layout }
pub fn Study.fixes(self) -> read Fixes { @yours.model.fixes }

pub fn Study.rewound(self) -> Study { Study.new(@layout(), @fixes(), @storm, @dyed) }

pub fn Study.is_over(self) -> Bool { @tick >= @storm.run_ticks() }

// A claim can't call `Run.step`, which edits its run, so it calls this.
fn stepped(take before: Run, rain_liters: Size, tick: Size, dyed: [Square]) -> Run {
  proved require run.has_no_repeats(dyed)

  var after = before
  after.step(rain_liters, tick, dyed)
  after
}

pub fn Study.step(edit self) {
  require not @is_over()

  claim @tick == old @tick + 1 and identical(@storm, old @storm)

  // Each goes on from its own water and fixes alone.
  claim identical(@yours, stepped(old @yours, @storm.fall_during(old @tick), old @tick, @dyed))
  claim identical(
    @untouched,
    stepped(old @untouched, @storm.fall_during(old @tick), old @tick, @dyed),
  )

  // Each neighborhood's peaks are its own.
  claim @your_floods.follows(old @your_floods, @yours)
  claim @untouched_floods.follows(old @untouched_floods, @untouched)

  rain_liters = @storm.fall_during(@tick)
  period = floods.period_of(@tick, @storm.run_ticks())
  @yours.step(rain_liters, @tick, @dyed)
  @untouched.step(rain_liters, @tick, @dyed)
  @your_floods.record(@yours, period)
  @untouched_floods.record(@untouched, period)
  @tick += 1
}

// Stops early if the run ends.
pub fn Study.advance(edit self, ticks: Size) {
  for _ in 0..ticks {
    if @is_over() { return }
    @step()
  }
}

pub fn Study.set_fix(edit self, square: Square, fix: Fix?) {
  claim identical(self, Study { ..old self, yours: @yours })

  @yours.set_fix(square, fix)
}

// The pipe is the same in both neighborhoods, and the run carries on.
pub fn Study.resize_pipe(edit self, square: Square, size: PipeSize) {
  // The clock, the peaks, the chart, the storm, the dyed roofs and the fixes are as they were.
  claim identical(self, Study { ..old self, yours: @yours, untouched: @untouched })
  claim identical(@yours.model.fixes, old @yours.model.fixes)
  claim @yours.model.layout.is_resized_from(old @yours.model.layout, square, size)

  // No water comes up onto a street or a roof, or leaves a fix.
  claim @yours.water.liters.differs_only_under(square, old @yours.water.liters)
  claim @untouched.water.liters.differs_only_under(square, old @untouched.water.liters)

  @yours.resize_pipe(square, size)
  @untouched.resize_pipe(square, size)
}

// Rain that falls on a dyed roof from now on is violet, in both neighborhoods. Other squares don't
// take dye.
pub fn Study.set_dye(edit self, roof: Square, is_dyed: Bool) {
  claim identical(self, Study { ..old self, dyed: @dyed })
  claim @dyed.has(roof) == (is_dyed and @layout().is_roof(roof))
  claim every other: Square { other == roof or @dyed.has(other) == (old @dyed).has(other) }

  if not @layout().is_roof(roof) { return }
  if is_dyed { @dyed.push_unique(roof) } else { @dyed.retain(each => each != roof) }
  @dyed.sort()
}
