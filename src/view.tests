// A Session runs the view with no terminal.
import ./grid { square_at }

const up = "\x1b[A"
const right = "\x1b[C"

// From the low corner, where the cursor starts, to the nearest house.
const to_house = up + right.repeat(4)
const house = square_at(21, 9)

type Screen { state: App, session: ui.Session }

fn Screen.new(columns: Int = 80, rows: Int = 24) -> Screen {
  Screen { state: App.new(), session: ui.Session.new((columns, rows)) }
}

// Returns the text on the screen after these keys.
fn Screen.press(edit self, keys: Str) -> Text {
  @session.send_keys(keys, uses_alt: false)
  @session.render((edit provider) => with ui.View = edit provider { show(edit @state) }).text()
}

fn Screen.wait(edit self, frames: Int) -> Text {
  for _ in 0..frames {
    @session.advance(app.frame_time)
    _ = @press("")
  }

  @press("")
}

test "Space runs the storm at a minute a second, and pauses it" {
  var screen = Screen.new()
  expect screen.press("").contains("0:00 of 1:40   60×   paused")
  _ = screen.press(" ")
  expect screen.wait(10).contains("rain 5 mm/h   0:01 of 1:40   60×   running")
  _ = screen.press(" ")
  expect screen.wait(10).contains("0:01 of 1:40   60×   paused")
}

test "at the height of the storm, pipes are full, a manhole spills and the corner floods" {
  var screen = Screen.new()
  expect ["━", "◉", "≈≈"].all(mark => not screen.press("").contains(mark))
  _ = screen.press("ff ")
  shown = screen.wait(16)
  expect ["━", "◉", "≈≈"].all(mark => shown.contains(mark))
}

test "e skips to the end, and Space then starts again" {
  var screen = Screen.new()
  expect screen.press("e").contains("1:40 of 1:40   60×   over")
  expect screen.press(" ").contains("0:00 of 1:40   60×   running")
}

test "barrels and dye go on a whole building, and a second press takes them off" {
  var screen = Screen.new()
  expect screen.press("{to_house}b").contains("Added 1,600 L of barrel")
  expect screen.press("v").contains("now violet")
  expect screen.state.study.fixes().count(:barrel) == 4
  expect screen.state.study.dyed.size == 4 and screen.state.study.dyed.has(house)
  _ = screen.press("bv")
  expect screen.state.study.fixes().count(:barrel) == 0 and screen.state.study.dyed.is_empty()
}

test "what doesn't suit a square is refused, with the reason" {
  var screen = Screen.new()
  expect screen.press("b").contains("Barrels go on a roof.")
  expect screen.press("v").contains("Dye goes on a roof.")
  expect screen.press("{to_house}g").contains("A garden can't go on a roof.")
  expect screen.state.study == App.new().study
}

test "a tank can be added while it rains" {
  var screen = Screen.new()
  _ = screen.press("ff ")
  _ = screen.wait(12)
  _ = screen.press("t")
  expect screen.wait(10).contains("T█") and screen.state.is_running
}

test "a window that's too small says so" {
  var screen = Screen.new(60, 20)
  expect screen.press("").contains("Make the window 80 by 24")
}
