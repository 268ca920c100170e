// What the screen shows, and what each key does.
import extra/term_ui as ui
import extra/tui { Frame, Key, Style }
import ./app { App, Mode }
import ./chart
import ./file_names
import ./flood_map
import ./grid
import ./help_screen
import ./labels
import ./layout { PipeSize }
import ./layout_screen
import ./live_map
import ./palette
import ./panel
import ./prompt
import ./storm { Preset }
import ./storm_screen
import ./window { panel_column }

// A window that's wide enough shows the untouched neighborhood here, beyond the panel.
const second_map_column = window.columns + 2

const map_row = 2
const chart_row = map_row + window.map_height
const message_row = 21

table key_help(mode: Mode) -> [Str; 2] {
  :watching        => [
    "Space run  e end  r rewind  f speed  Tab compare  u untouched  s storm  l layout",
    "←↑↓→  w worst  v dye  b barrel  g garden  t tank  S save  O open  ? help  q quit",
  ]
  :designing_storm => [
    "←→ choose  ↑↓ 5 mm/h  PgUp/PgDn 25  +/- 1  [/] bar length  S save  O open",
    "1 cloudburst  2 two showers  3 all day  0 clear  u undo  Space run  Esc back",
  ]
  :laying_out      => [
    "r roof  p paving  g grass  1-9 pipe  0 no pipe  d drain  m manhole  c cap  n new",
    "+/- ground  Enter pen  Tab heights  u undo  S save  O open  Space run  Esc back",
  ]
  :reading_help    => ["Space run  Esc back  q quit", "S/O save or open a file, on any other screen"]
}

pub fn show(edit state: App) {
  ui.intercept_keys(event => {
    if state.prompt is some(asking) and prompt.handle(edit state, asking, event) { return true }
    :key(key, :plain) = event else return false
    state.message.clear()
    press(edit state, key)
    true
  })

  if state.is_running and ui.every("frame", app.frame_time) {
    state.advance(state.speed.ticks_per_frame)
  }

  ui.canvas((edit frame) => draw(edit frame, state))
}

fn press(edit state: App, key: Key) {
  match key {
    :char('q') => prompt.begin_quitting(edit state)
    :char(' ') => state.run_or_pause()
    :char('?') if state.mode is not :reading_help => state.switch_to(:reading_help)
    :char('S') if state.mode is not :reading_help => prompt.begin(edit state, :save)
    :char('O') if state.mode is not :reading_help => prompt.begin(edit state, :open)
    :escape => state.mode = :watching
    else => match state.mode {
      :watching => press_while_watching(edit state, key)
      :designing_storm => press_while_designing(edit state, key)
      :laying_out => press_while_laying_out(edit state, key)
      :reading_help => state.mode = :watching
    }
  }
}

fn press_while_watching(edit state: App, key: Key) {
  match key {
    :up => state.move_cursor(:north)
    :down => state.move_cursor(:south)
    :left => state.move_cursor(:west)
    :right => state.move_cursor(:east)
    :char('e') => state.skip_to_end()
    :char('r') => state.rewind()
    :char('f') => state.speed = state.speed.next
    :tab => state.lens = state.lens.next
    :char('u') => state.shows_untouched = not state.shows_untouched
    :char('w') => state.go_to_worst_flood()
    :char('v') => state.toggle_dye()
    :char('b') => state.toggle_fix(:barrel)
    :char('g') => state.toggle_fix(:garden)
    :char('t') => state.toggle_fix(:tank)
    :char('s') => state.switch_to(:designing_storm)
    :char('l') => state.switch_to(:laying_out)
    else => {}
  }
}

fn press_while_designing(edit state: App, key: Key) {
  match key {
    :left => state.move_bar(-1)
    :right => state.move_bar(1)
    :up => state.change_rate(5)
    :down => state.change_rate(-5)
    :page_up => state.change_rate(25)
    :page_down => state.change_rate(-25)
    :char('+') | :char('=') => state.change_rate(1)
    :char('-') => state.change_rate(-1)
    :char('[') => state.change_bar_minutes(-1)
    :char(']') => state.change_bar_minutes(1)
    :char('1') => state.set_storm(Preset.cloudburst.storm())
    :char('2') => state.set_storm(Preset.two_showers.storm())
    :char('3') => state.set_storm(Preset.all_day_rain.storm())
    :char('0') => state.set_storm(Preset.dry.storm())
    :char('u') => state.undo_storm()
    :char('s') => state.mode = :watching
    else => {}
  }
}

fn press_while_laying_out(edit state: App, key: Key) {
  match key {
    :up => state.move_pen(:north)
    :down => state.move_pen(:south)
    :left => state.move_pen(:west)
    :right => state.move_pen(:east)
    :char('r') => state.use_tool(:cover(:roof))
    :char('p') => state.use_tool(:cover(:paving))
    :char('g') => state.use_tool(:cover(:lawn))
    :char('0') => state.use_tool(:no_pipe)
    :char(digit) if digit.to_digit(10) is some(size) => state.use_tool(:pipe(PipeSize(size)))
    :char('d') => state.use_tool(:opening(:drain))
    :char('m') => state.use_tool(:opening(:manhole))
    :char('c') => state.use_tool(:opening(:sealed))
    :char('+') | :char('=') => state.use_tool(:raise)
    :char('-') => state.use_tool(:lower)
    :enter => state.is_pen_down = not state.is_pen_down
    :tab => state.shows_heights = not state.shows_heights
    :char('u') => state.undo_layout()
    :char('n') => state.clear_map()
    :char('l') => state.mode = :watching
    else => {}
  }
}

fn draw(edit frame: Frame, state: App) {
  if frame.columns < window.columns or frame.rows < window.rows {
    frame.put(0, 0, "Make the window {window.columns} by {window.rows} or larger.", Style {})
    return
  }

  status = status_text(state)
  status_column = window.columns - status.char_count()
  frame.put(0, 0, title_text(state, status_column - 1), Style { bold: true })
  frame.put(status_column, 0, status, Style {})
  match state.mode {
    :watching => {
      draw_maps(edit frame, state)
      frame.put_frame(panel_column, 1, panel.draw(state.study, state.cursor))
      frame.put_frame(0, chart_row, chart.draw(state.study, state.cursor))
    }
    :designing_storm => frame.put_frame(0, 1, storm_screen.draw(state.study.storm, state.bar))
    :laying_out => draw_layout(edit frame, state)
    :reading_help => frame.put_frame(0, 1, help_screen.draw())
  }

  (message, keys) = if state.prompt is some(asking) {
    (asking.text(state), asking.key_help() else key_help(state.mode))
  } else {
    (state.message, key_help(state.mode))
  }

  frame.put(0, message_row, message, Style { color: palette.warning.color() })
  for index, line in keys { draw_keys(edit frame, message_row + 1 + index, line) }
}

fn title_text(state: App, columns: Int) -> Text {
  mark = if state.unsaved_work() is none { "" } else { "*" }
  file = state.last_file else return "Where the Drains Back Up{mark}"
  file_names.fit("", file.name, mark, columns)
}

fn clock(tick: Size) -> Text { labels.clock(tick / grid.ticks_per_minute) }

fn status_text(state: App) -> Text {
  study = state.study
  rate = study.storm.rate_at(study.tick)
  weather = if rate > 0 and study.tick > 0 { "rain {rate} mm/h   " } else { "" }
  motion = if state.is_running { "running" } else if study.is_over() { "over" } else { "paused" }
  speedup = state.speed.ticks_per_frame * grid.seconds_per_tick * 1000 / app.frame_time.ms()
  "{weather}{clock(study.tick)} of {clock(study.storm.run_ticks())}   {speedup}×   {motion.pad_end(7)}"
}

fn draw_layout(edit frame: Frame, state: App) {
  (model, cursor) = (state.study.yours.model, state.cursor)
  (title, map) = if state.shows_heights {
    (
      "Layout: ground height, in tenths of a meter",
      layout_screen.draw_heights(model.layout, cursor),
    )
  } else {
    ("Layout: pipes and their sizes", layout_screen.draw_pipes(model, cursor))
  }

  draw_map(edit frame, 0, title, map)
  frame.put_frame(panel_column, 1, layout_screen.draw_panel(model, cursor))
  pen = if state.is_pen_down {
    "The pen is down, so each move uses: {state.tool.title()}. Enter lifts it."
  } else {
    "Enter puts the pen down, to repeat the last tool as you move."
  }

  frame.put(0, chart_row + 1, pen, Style { bold: state.is_pen_down, dim: not state.is_pen_down })
}

fn draw_maps(edit frame: Frame, state: App) {
  has_room_for_both = frame.columns >= second_map_column + window.map_width
  if state.shows_untouched and not has_room_for_both {
    draw_untouched(edit frame, 0, state)
  } else {
    draw_yours(edit frame, state)
  }

  if has_room_for_both { draw_untouched(edit frame, second_map_column, state) }
}

fn draw_yours(edit frame: Frame, state: App) {
  (study, cursor) = (state.study, state.cursor)
  (title, map) = match state.lens {
    :live => ("Yours, now", live_map.draw(study, study.yours, cursor))
    :peaks => ("Yours, peak depth in cm", flood_map.draw_peaks(study, study.your_floods, cursor))
    :change => ("Change in peak, cm: a bare number is lower", flood_map.draw_change(study, cursor))
  }

  draw_map(edit frame, 0, title, map)
}

fn draw_untouched(edit frame: Frame, column: Size, state: App) {
  (study, cursor) = (state.study, state.cursor)
  (title, map) = match state.lens {
    :live => ("Untouched, now", live_map.draw(study, study.untouched, cursor))
    :peaks | :change =>
      ("Untouched, peak depth in cm", flood_map.draw_peaks(study, study.untouched_floods, cursor))
  }

  draw_map(edit frame, column, title, map)
}

fn draw_map(edit frame: Frame, column: Size, title: Str, map: Frame) {
  frame.put(column, map_row - 1, title, Style { bold: true })
  frame.put_frame(column, map_row, map)
}

// In a line of help, two spaces come before each key, and one before its meaning, if it has one.
fn draw_keys(edit frame: Frame, row: Int, line: Str) {
  frame.put(0, row, "", Style {})
  for entry in line.split_text("  ") {
    (key, meaning) = entry.cut(' ')
    frame.append(key, Style { bold: true })
    frame.append(if meaning is some(words) { " {words}  " } else { "  " }, Style { dim: true })
  }
}
