// What the screen shows, and what each key does.
import extra/term_ui as ui
import extra/tui { Frame, Key, Style }
import ./app { App }
import ./chart
import ./flood_map
import ./grid { Square }
import ./live_map
import ./palette
import ./panel

const min_columns = 80
const min_rows = 24

// A window that's wide enough shows the untouched neighborhood here, beyond the panel.
const second_map_column = min_columns + 2

const map_row = 2
const chart_row = map_row + live_map.height
const message_row = 21

const key_help = [
  "Space run/pause  e end  r rewind  f speed  Tab compare  u untouched  q quit",
  "←↑↓→ move  w worst flood  v dye  b barrels  g garden  t tank",
]

pub fn show(edit state: App) {
  ui.intercept_keys(event => {
    :key(key, :plain) = event else return false
    state.message.clear()
    press(edit state, key)
    true
  })

  if state.is_running and ui.every("frame", app.frame_time) {
    state.advance(state.speed.ticks_per_frame)
  }

  ui.canvas((edit frame) => draw(edit frame, state))
}

fn press(edit state: App, key: Key) {
  match key {
    :up => state.move_cursor(:north)
    :down => state.move_cursor(:south)
    :left => state.move_cursor(:west)
    :right => state.move_cursor(:east)
    :char(' ') => state.run_or_pause()
    :char('e') => state.skip_to_end()
    :char('r') => state.rewind()
    :char('f') => state.speed = state.speed.next
    :tab => state.lens = state.lens.next
    :char('u') => state.shows_untouched = not state.shows_untouched
    :char('w') => state.go_to_worst_flood()
    :char('v') => state.toggle_dye()
    :char('b') => state.toggle_fix(:barrel)
    :char('g') => state.toggle_fix(:garden)
    :char('t') => state.toggle_fix(:tank)
    :char('q') => ui.quit()
    else => {}
  }
}

fn draw(edit frame: Frame, state: App) {
  if frame.columns < min_columns or frame.rows < min_rows {
    frame.put(0, 0, "Make the window {min_columns} by {min_rows} or larger.", Style {})
    return
  }

  frame.put(0, 0, "Where the Drains Back Up", Style { bold: true })
  status = status_text(state)
  frame.put(min_columns - status.char_count(), 0, status, Style {})
  draw_maps(edit frame, state)
  frame.put_frame(live_map.width + 1, 1, panel.draw(state.study, state.cursor))
  frame.put_frame(0, chart_row, chart.draw(state.study, state.cursor))
  frame.put(0, message_row, state.message, Style { color: palette.warning.color() })
  for index, line in key_help { draw_keys(edit frame, message_row + 1 + index, line) }
}

fn clock(tick: Size) -> Text {
  minutes = tick / grid.ticks_per_minute
  "{minutes / 60}:{(minutes % 60).zero_pad(2)}"
}

fn status_text(state: App) -> Text {
  study = state.study
  rate = study.storm.rate_at(study.tick)
  weather = if rate > 0 and study.tick > 0 { "rain {rate} mm/h   " } else { "" }
  motion = if state.is_running { "running" } else if study.is_over() { "over" } else { "paused" }
  speedup = state.speed.ticks_per_frame * grid.seconds_per_tick * 1000 / app.frame_time.ms()
  "{weather}{clock(study.tick)} of {clock(study.storm.run_ticks())}   {speedup}×   {motion.pad_end(7)}"
}

fn draw_maps(edit frame: Frame, state: App) {
  has_room_for_both = frame.columns >= second_map_column + live_map.width
  if state.shows_untouched and not has_room_for_both {
    draw_untouched(edit frame, 0, state)
  } else {
    draw_yours(edit frame, state)
  }

  if has_room_for_both { draw_untouched(edit frame, second_map_column, state) }
}

fn draw_yours(edit frame: Frame, state: App) {
  study = state.study
  (title, map) = match state.lens {
    :live => ("Yours, now", live_map.draw(study, study.yours))
    :peaks => ("Yours, peak depth in cm", flood_map.draw_peaks(study, study.your_floods))
    :change => ("Change in peak, cm: green is lower, red higher", flood_map.draw_change(study))
  }

  draw_map(edit frame, 0, title, map, state.cursor)
}

fn draw_untouched(edit frame: Frame, column: Size, state: App) {
  study = state.study
  (title, map) = match state.lens {
    :live => ("Untouched, now", live_map.draw(study, study.untouched))
    :peaks | :change =>
      ("Untouched, peak depth in cm", flood_map.draw_peaks(study, study.untouched_floods))
  }

  draw_map(edit frame, column, title, map, state.cursor)
}

fn draw_map(edit frame: Frame, column: Size, title: Str, take map: Frame, cursor: Square) {
  frame.put(column, map_row - 1, title, Style { bold: true })
  line = map.text().lines()[grid.row_of(cursor)].pad_end(live_map.width).char_list()
  at = 2 * grid.column_of(cursor)

  // A roof's shading would hide the cursor.
  marks = if line[at] is '░' | '▓' { "  " } else { "{line[at]}{line[at + 1]}" }
  live_map.put(edit map, cursor, marks, Style { reverse: true })
  frame.put_frame(column, map_row, map)
}

// In a line of help, two spaces come before each key, and one after it.
fn draw_keys(edit frame: Frame, row: Int, line: Str) {
  frame.put(0, row, "", Style {})
  for entry in line.split_text("  ") {
    (key, meaning) = entry.cut(' ')
    frame.append(key, Style { bold: true })
    frame.append(" {meaning else ""}  ", Style { dim: true })
  }
}
