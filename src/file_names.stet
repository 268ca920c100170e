// Fits a file's name into a line of the screen.
import printf
import unicode
import ./window

// A name that's too wide keeps its end, which tells one file in a folder from another.
pub fn fit(before: Str, name: Str, after: Str, columns: Int = window.columns) -> Text {
  room = columns - unicode.display_width(before) - unicode.display_width(after)
  "{before}{unicode.truncate_start(printf.replace_control_chars(name), room)}{after}"
}

expect fit("Saved ", "a.txt", ".", 12) == "Saved a.txt."
expect fit("Saved ", "plans/a.txt", ".", 13) == "Saved …a.txt."
expect fit("", "雨水花园", "*", 7) == "…花园*"
expect fit("", "a\x1b[2J\n", "") == "a\u{fffd}[2J\u{fffd}"
