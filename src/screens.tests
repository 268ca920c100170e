// Runs the view with no terminal, for the tests that press keys.
import extra/term_ui as ui
import extra/tui { Frame }
import ./app { App }
import ./view

pub const up = "\x1b[A"
pub const down = "\x1b[B"
pub const right = "\x1b[C"
pub const left = "\x1b[D"
pub const escape = "\x1b"

pub data Screen { state: App, session: ui.Session }

pub fn Screen.new(columns: Int = 80, rows: Int = 24) -> Screen {
  Screen { state: App.new(), session: ui.Session.new((columns, rows)) }
}

pub fn Screen.frame_after(edit self, keys: Str) -> Frame {
  @session.send_keys(keys, uses_alt: false)
  @session.render((edit provider) => with ui.View = edit provider { view.show(edit @state) })
}

// Returns the text on the screen after these keys.
pub fn Screen.press(edit self, keys: Str) -> Text { @frame_after(keys).text() }

pub fn Screen.wait(edit self, frames: Int) -> Text {
  for _ in 0..frames {
    @session.advance(app.frame_time)
    _ = @press("")
  }

  @press("")
}
