// What the residents have made, apart from any run of it. This is what's saved.
import ./fixes { Fixes }
import ./grid { Square, square_count }
import ./layout { Layout }
import ./sample
import ./storm { Preset, Storm }
import ./study { Study }

pub data Work {
  layout: Layout,
  storm: Storm,
  fixes: Fixes = Fixes {},
  // This isn't a list, since the order in which roofs were dyed makes no difference.
  is_dyed: [Bool; square_count] = [false; square_count],
}

// Nothing is where the editors wouldn't put it.
pub spec fn Work.is_sound(self) -> Bool {
  every square: Square {
    if @layout.plots[square].cover is :roof {
      (@layout.plots[square].pipe?.opening else :sealed) is :sealed
        and @fixes.on[square] is none | some(:barrel)
    } else {
      @fixes.on[square] != :barrel and not @is_dyed[square]
    }
  }
}

pub spec fn Work.describes(self, study: Study) -> Bool {
  identical(@layout, study.yours.model.layout)
    and identical(@storm, study.storm)
    and identical(@fixes, study.yours.model.fixes)
    and every square: Square { @is_dyed[square] == study.dyed.has(square) }
}

pub fn Work.sample() -> Work {
  Work { layout: sample.neighborhood(), storm: Preset.cloudburst.storm() }
}

pub fn Work.of(study: Study) -> Work {
  claim result.describes(study)

  var work = Work { layout: study.layout(), storm: study.storm, fixes: study.fixes() }
  for roof in study.dyed { work.is_dyed[roof] = true }
  work
}

// Only the fixes and the dye that suit the new layout are kept.
pub fn Work.with_layout(self, plan: Layout) -> Work {
  var work = Work { ..self, layout: plan, fixes: @fixes.suited_to(plan) }
  for square, edit is_dyed in work.is_dyed { is_dyed = is_dyed and plan.is_roof(square) }
  work
}

pub fn Work.new_study(self) -> Study {
  claim if @is_sound() { @describes(result) }
  claim result.tick == 0

  var dyed = List<Square>()
  for square in 0..square_count {
    invariant every each: Square { dyed.has(each) == (each < square and @is_dyed[each]) }

    if @is_dyed[square] { dyed.push(square) }
  }

  Study.new(@layout, @fixes, @storm, dyed)
}

// The parts that differ, as in "layout, fixes and dye", or none if the two are the same.
pub fn Work.changes_from(self, earlier: Work) -> Text? {
  claim (result is none) == (self == earlier)

  var parts = List<Text>()
  if @layout != earlier.layout { parts.push("layout") }
  if @storm != earlier.storm { parts.push("storm") }
  if @fixes != earlier.fixes { parts.push("fixes") }
  if @is_dyed != earlier.is_dyed { parts.push("dye") }
  last = try parts.pop()
  if parts.is_empty() { last } else { "{parts.join(", ")} and {last}" }
}
