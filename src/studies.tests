// The one way that the tests start a study. By default, it's the sample in its cloudburst.
import ./fixes { Fixes }
import ./grid { Square }
import ./layout { Layout }
import ./sample
import ./storm { Preset, Storm }
import ./study { Study }

pub fn started(
  plan: Layout = sample.neighborhood(),
  design: Storm = Preset.cloudburst.storm(),
  tanks: [Square] = [],
  dyed: [Square] = [],
) -> Study {
  var study = Study.new(plan, Fixes {}, design, dyed)
  for square in tanks { study.set_fix(square, :tank) }
  study
}

pub fn finished(take begun: Study) -> Study {
  var study = begun
  study.advance(study.storm.run_ticks())
  study
}
