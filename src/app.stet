// The state of the interface, and what the user can do to it. There's no screen here.
import ./disk { KnownFile }
import ./file_names
import ./fixes { Fix, Fixes }
import ./grid { Direction, Square }
import ./layout { Layout, PipeSize }
import ./prompt { Prompt }
import ./sample
import ./storm { Bar, BarMinutes, Rate, Storm }
import ./study { Study }
import ./tools { Tool }
import ./work { Work }

pub const frame_time = 100ms

const nothing_to_undo = "There's nothing to undo."

pub table Speed | ticks_per_frame: Size | next: Speed {
  slow          | 1                     | :usual
  usual         | 2                     | :fast
  fast          | 6                     | :fastest
  fastest       | 30                    | :slow
}

// What the map shows.
pub table Lens | next: Lens {
  live         | :peaks
  peaks        | :change
  change       | :live
}

pub type Mode = watching | designing_storm | laying_out | reading_help

// How to take back a change to the layout. A resize only needs the size that the pipe had.
pub type LayoutUndo = resize(Square, PipeSize) | restore(EarlierLayout)

// The layout before a change, and the fixes and the dye that the change took away.
pub data EarlierLayout { layout: Layout, lost_fixes: Fixes, lost_dye: List<Square> }

pub data App {
  study: Study,
  mode: Mode = :watching,
  cursor: Square = sample.low_corner,
  bar: Bar = 0,
  is_running: Bool = false,
  speed: Speed = :usual,
  lens: Lens = :live,
  // This only matters where there's no room for both maps.
  shows_untouched: Bool = false,
  shows_heights: Bool = false,
  tool: Tool = :cover(:paving),
  // While the pen is down, the last tool is used on each square that the cursor moves to.
  is_pen_down: Bool = false,
  // These are frozen because the whole App is copied for every event.
  layout_history: List<Frozen<LayoutUndo>> = [],
  storm_history: List<Frozen<Storm>> = [],
  // What was last saved or opened, or else the sample.
  saved_work: Frozen<Work>,
  last_file: Frozen<KnownFile>? = none,
  prompt: Prompt? = none,
  // The answer to the last key, if it needs one.
  message: Text = "",
}

pub fn App.new() -> App {
  start = Work.sample()
  App {
    study: start.new_study(),
    saved_work: Frozen.of(start),
    message: "This corner floods. Press Space for a storm, v to dye a roof, or ? for help.",
  }
}

// The storm waits while another screen is open.
pub fn App.switch_to(edit self, mode: Mode) {
  @mode = mode
  @is_pen_down = false
  @is_running = false
}

fn App.work(self) -> Work { Work.of(@study) }

// Both neighborhoods start again, so that neither has had any of the old storm or layout.
fn App.restart(edit self, work: Work) { @study = work.new_study() }

// What quitting would lose, if anything.
pub fn App.unsaved_work(self) -> Text? { @work().changes_from(@saved_work) }

pub fn App.save(edit self, name: Str, may_replace: Bool) {
  claim if fails { identical(self, old self) }
  claim if succeeds { @saved_work.describes(@study) }

  // The run and both undos are as they were.
  claim identical(self, App {
    ..old self,
    last_file: @last_file,
    saved_work: @saved_work,
    message: @message,
  })

  work = @work()
  @last_file = Frozen.of(disk.save(work, name, @last_file, may_replace))
  @saved_work = Frozen.of(work)
  @message = file_names.fit("Saved ", name, ".")
}

// Puts a file's work in place of what's here.
pub fn App.open(edit self, name: Str) {
  claim if fails { identical(self, old self) }
  claim if succeeds { @saved_work.is_sound() and @saved_work.describes(@study) }
  claim if succeeds {
    @study.tick == 0
      and not @is_running
      and @layout_history.is_empty()
      and @storm_history.is_empty()
  }

  (work, file) = disk.open(name)
  @restart(work)
  @saved_work = Frozen.of(work)
  @last_file = Frozen.of(file)
  @layout_history.clear()
  @storm_history.clear()
  @is_running = false
  @is_pen_down = false
  @message = file_names.fit("Opened ", name, ". Press Space for the storm, or ? for help.")
}

pub fn App.move_cursor(edit self, direction: Direction) {
  if grid.neighbor(@cursor, direction) is some(next) { @cursor = next }
}

pub fn App.go_to_worst_flood(edit self) {
  worst = @study.your_floods.worst_square() else @study.untouched_floods.worst_square()
  if worst is some(square) { @cursor = square } else { @message = "Nothing has flooded." }
}

pub fn App.rewind(edit self) {
  @study = @study.rewound()
  @is_running = false
}

pub fn App.run_or_pause(edit self) {
  @mode = :watching
  if @study.is_over() { @rewind() }
  @is_running = not @is_running
}

pub fn App.advance(edit self, ticks: Size) {
  @study.advance(ticks)
  if @study.is_over() { @is_running = false }
}

pub fn App.skip_to_end(edit self) { @advance(@study.storm.run_ticks()) }

// Adds the fix at the cursor, or removes it if it's already there. Barrels go on a whole building.
pub fn App.toggle_fix(edit self, fix: Fix) {
  if not fix.suits(@study.layout().plots[@cursor].cover) {
    @message = if fix is :barrel {
      "Barrels go on a roof."
    } else {
      "A {fix.name} can't go on a roof."
    }

    return
  }

  @shows_untouched = false
  is_there = @study.fixes().on[@cursor] == fix
  squares = if fix is :barrel { @study.layout().building_at(@cursor) } else { [@cursor] }

  // A building that has grown may have barrels on only some of its squares.
  changing = squares.filter(square => (@study.fixes().on[square] == fix) == is_there)
  for square in changing {
    @study.set_fix(square, if is_there { none } else { fix })
  }

  liters = (fix.liters * changing.size).with_commas()
  @message =
    "{if is_there { "Removed" } else { "Added" }} {liters} L of {fix.name}.{@replay_hint()}"
}

pub fn App.toggle_dye(edit self) {
  if not @study.layout().is_roof(@cursor) {
    @message = "Dye goes on a roof."
    return
  }

  was_dyed = @study.dyed.has(@cursor)
  for roof in @study.layout().building_at(@cursor) { @study.set_dye(roof, not was_dyed) }
  @message = "Rain on this roof is now {if was_dyed { "clear" } else { "violet" }}.{@replay_hint()}"
}

fn App.replay_hint(self) -> Str {
  if @study.is_over() { " Space runs the storm again." } else { "" }
}

pub fn App.set_storm(edit self, design: Storm) {
  if design == @study.storm { return }
  @storm_history.push(Frozen.of(@study.storm))
  @restart(Work { ..@work(), storm: design })
}

pub fn App.undo_storm(edit self) {
  if @storm_history.pop() is some(design) {
    @restart(Work { ..@work(), storm: design })
  } else {
    @message = nothing_to_undo
  }
}

pub fn App.move_bar(edit self, step: Int) {
  if Bar.of(@bar + step) is some(next) { @bar = next }
}

// Like a slider, this stops at each end of the range.
pub fn App.change_rate(edit self, change: Int) {
  var design = copy @study.storm
  design.rates[@bar] = Rate((design.rates[@bar] + change).clamp(0, storm.max_rate))
  @set_storm(design)
}

pub fn App.change_bar_minutes(edit self, change: Int) {
  if BarMinutes.of(@study.storm.bar_minutes + change) is some(bar_minutes) {
    @set_storm(Storm { ..@study.storm, bar_minutes })
  }
}

pub fn App.use_tool(edit self, tool: Tool) {
  @tool = tool
  var plan = copy @study.layout()
  plan.plots[@cursor] = tool.applied_to(plan.plots[@cursor]) catch refusal {
    @message = refusal.message
    return
  }

  if plan == @study.layout() { return }
  if tool is :pipe(size) and @study.layout().plots[@cursor].pipe is some(pipe) {
    @layout_history.push(Frozen.of(LayoutUndo.resize(@cursor, pipe.size)))
    @resize_pipe(@cursor, size)
    @message = "This pipe now carries {layout.liters_per_second(size)} L/s."
  } else {
    @change_layout(@work().with_layout(plan))
  }
}

// The run carries on, unless it's over.
fn App.resize_pipe(edit self, square: Square, size: PipeSize) {
  claim if not (old @study).is_over() {
    @study.tick == old @study.tick
      and identical(@study.your_floods, old @study.your_floods)
      and identical(@study.untouched_floods, old @study.untouched_floods)
  }

  if @study.is_over() { @rewind() }
  @study.resize_pipe(square, size)
}

pub fn App.move_pen(edit self, direction: Direction) {
  start = @cursor
  @move_cursor(direction)
  if @is_pen_down and @cursor != start { @use_tool(@tool) }
}

pub fn App.clear_map(edit self) {
  @change_layout(Work { layout: Layout.empty(), storm: @study.storm })
  @message = "This is a bare lawn that slopes to the creek. u brings back what was here."
}

fn App.change_layout(edit self, changed: Work) {
  var lost_fixes = Fixes {}
  for square, fix in @study.fixes().on {
    if changed.fixes.on[square] is none { lost_fixes.on[square] = fix }
  }

  lost_dye = @study.dyed.filter(roof => not changed.is_dyed[roof])
  earlier = EarlierLayout { layout: @study.layout(), lost_fixes, lost_dye }
  @layout_history.push(Frozen.of(LayoutUndo.restore(earlier)))
  @restart(changed)
}

pub fn App.undo_layout(edit self) {
  last = @layout_history.pop() else {
    @message = nothing_to_undo
    return
  }

  match last {
    :resize(square, size) => @resize_pipe(square, size)
    :restore(earlier) => @restore(earlier)
  }
}

// The fixes and the dye that have been added since the change stay, where they still suit.
fn App.restore(edit self, earlier: EarlierLayout) {
  var restored = @work().with_layout(earlier.layout)
  for square, fix in earlier.lost_fixes.on {
    if restored.fixes.on[square] is none { restored.fixes.on[square] = fix }
  }

  for roof in earlier.lost_dye { restored.is_dyed[roof] = true }
  @restart(restored)
}
