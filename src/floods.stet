// How deep the water has stood on the ground during a run.
import ./dye
import ./grid { Square, liters_per_mm, square_count }
import ./run { Run }

// Water this deep counts as a flood.
pub const flood_mm = 50

// A run is divided into this many equal periods, one for each column of the chart.
pub const period_count = 48

pub type Period = Int where 0 <= it < period_count

pub fn period_of(tick: Size, run_ticks: Size) -> Period { tick * period_count / run_ticks }

pub data Puddle { liters: Size = 0, violet_ml: Size = 0 }

pub fn Puddle.depth_mm(self) -> Size { @liters / liters_per_mm }

pub fn Puddle.is_flood(self) -> Bool {
  // That's 5 cm of water on 25 m².
  claim result == (@liters >= 1250)

  @depth_mm() >= flood_mm
}

pub fn Puddle.violet_per_mille(self) -> Size { dye.per_mille(@violet_ml, @liters) }

pub fn puddle_at(run: Run, square: Square) -> Puddle {
  Puddle { liters: run.water.liters.surface[square], violet_ml: run.dye.ml.surface[square] }
}

pub type Floods {
  // Each square's puddle as it was when it was deepest.
  pub readonly peaks: [Puddle; square_count] = [Puddle {}; square_count],
  // For each period so far, the most liters that stood on each square.
  periods: List<[Size; square_count]> = [],
}

pub fn Floods.new() -> Floods { Floods {} }

// A peak is only replaced by a deeper puddle, and then has that puddle's water and its dye.
pub spec fn Floods.follows(self, before: Floods, run: Run) -> Bool {
  every square in 0..square_count {
    if run.water.liters.surface[square] > before.peaks[square].liters {
      @peaks[square].liters == run.water.liters.surface[square]
        and @peaks[square].violet_ml == run.dye.ml.surface[square]
    } else {
      @peaks[square] == before.peaks[square]
    }
  }
}

pub fn Floods.record(edit self, run: Run, period: Period) {
  claim @follows(old self, run)

  while @periods.size <= period { @periods.push([0; square_count]) }
  for square in 0..square_count {
    puddle = puddle_at(run, square)
    if puddle.liters > @peaks[square].liters { @peaks[square] = puddle }
    @periods[period][square] = max(@periods[period][square], puddle.liters)
  }
}

pub fn Floods.depths_mm(self, square: Square) -> List<Size> {
  @periods.map(liters => Size(liters[square] / liters_per_mm))
}

// Returns none if nothing has flooded.
pub fn Floods.worst_square(self) -> Square? {
  worst = try @peaks.find_max_by(peak => peak.liters)
  if @peaks[worst].is_flood() { Square(worst) } else { none }
}

pub fn Floods.deepest_mm(self) -> Size {
  claim every peak in @peaks { peak.liters / 25 <= result }
  claim any peak in @peaks { peak.liters / 25 == result }

  var deepest = 0
  for at, peak in @peaks {
    invariant (at == 0 and deepest == 0) or any seen in @peaks { seen.liters / 25 == deepest }

    deepest = max(deepest, peak.depth_mm())
  }

  deepest
}

pub fn Floods.area_m2(self) -> Size {
  claim result == 25 * @peaks.count(peak => peak.liters >= 1250)

  @peaks.count(peak => peak.is_flood()) * grid.square_meters
}
