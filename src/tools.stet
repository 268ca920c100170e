// The tools that change one square of the layout.
import ./layout { Cover, Height, Opening, Pipe, PipeSize, Plot }

const height_step_mm = 50

// A drain or a manhole on a square with no pipe brings a pipe of this size.
const starting_pipe_size = 2

pub type Tool = cover(Cover) | pipe(PipeSize) | no_pipe | opening(Opening) | raise | lower

pub table Refusal | message: Str {
  opening_in_roof | "Drains and manholes can't go under a roof."
  no_pipe_to_cap  | "There's no pipe here to cap."
  too_high        | "The ground can't go any higher."
  too_low         | "The ground can't go below the creek's bank."
}

pub fn Tool.title(self) -> Text {
  match self {
    :cover(cover) => cover.name
    :pipe(size) => "pipe size {size}"
    :no_pipe => "no pipe"
    :opening(:sealed) => "cap"
    :opening(opening) => opening.name
    :raise => "raise the ground"
    :lower => "lower the ground"
  }
}

pub fn Tool.applied_to(self, plot: Plot) -> Plot {
  match self {
    :cover(:roof) => Plot {
      ..plot,
      cover: :roof,
      pipe: plot.pipe.map(pipe => Pipe { size: pipe.size }),
    }
    :cover(cover) => Plot { ..plot, cover }
    :pipe(size) => Plot { ..plot, pipe: Pipe { size, opening: plot.pipe?.opening else :sealed } }
    :no_pipe => Plot { ..plot, pipe: none }
    :opening(opening) => {
      if opening is :sealed and plot.pipe is none { fail Refusal.no_pipe_to_cap }
      if opening is not :sealed and plot.cover is :roof { fail Refusal.opening_in_roof }
      Plot { ..plot, pipe: Pipe { size: plot.pipe?.size else starting_pipe_size, opening } }
    }
    :raise => Plot {
      ..plot,
      height: Height.of(plot.height + height_step_mm) else fail Refusal.too_high,
    }
    :lower => Plot {
      ..plot,
      height: Height.of(plot.height - height_step_mm) else fail Refusal.too_low,
    }
  }
}

expect Tool.pipe(7).applied_to(Tool.opening(:drain).applied_to(Plot {})).pipe
  == Pipe { size: 7, opening: :drain }

expect Tool.lower.applied_to(Plot { height: 49 }) fails :too_low

test "no tools leave an opening under a roof" (used: List<Tool>) {
  var plot = Plot {}
  for tool in used {
    plot = tool.applied_to(plot) catch _ { continue }
    expect plot.cover is not :roof or not (plot.has(:drain) or plot.has(:manhole))
  }
}
