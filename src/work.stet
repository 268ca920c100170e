// What the residents have made, apart from any run of it. This is what's saved.
import ./fixes { Fixes }
import ./grid { Square, square_count }
import ./layout { Layout }
import ./sample
import ./storm { Preset, Storm }
import ./study { Study }

pub data Work {
  layout: Layout,
  storm: Storm,
  fixes: Fixes = Fixes {},
  // This isn't a list, since the order in which roofs were dyed makes no difference.
  is_dyed: [Bool; square_count] = [false; square_count],
}

pub fn Work.sample() -> Work {
  Work { layout: sample.neighborhood(), storm: Preset.cloudburst.storm() }
}

pub fn Work.of(study: Study) -> Work {
  var work = Work { layout: study.layout(), storm: study.storm, fixes: study.fixes() }
  for roof in study.dyed { work.is_dyed[roof] = true }
  work
}

pub fn Work.new_study(self) -> Study {
  var dyed = List<Square>()
  for square in 0..square_count {
    if @is_dyed[square] { dyed.push(square) }
  }

  Study.new(@layout, @fixes, @storm, dyed)
}

// The parts that differ, as in "layout, fixes and dye", or none if the two are the same.
pub fn Work.changes_from(self, earlier: Work) -> Text? {
  var parts = List<Text>()
  if @layout != earlier.layout { parts.push("layout") }
  if @storm != earlier.storm { parts.push("storm") }
  if @fixes != earlier.fixes { parts.push("fixes") }
  if @is_dyed != earlier.is_dyed { parts.push("dye") }
  last = try parts.pop()
  if parts.is_empty() { last } else { "{parts.join(", ")} and {last}" }
}
