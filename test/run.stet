// Types into the built program, PROGRAM, on a terminal of its own, and checks what it draws.
//
// It runs the largest storm that can be designed, which is a day at 300 mm an hour, on the sample,
// and then on the sample with a relief pipe. It saves that, pads the file to the largest that
// opens, and runs it again. On the way, it narrows a pipe and takes that back, which should change
// no liter.
import exec
import io
import net
import settings
import tasks
import extra/tui

// Plays the program's output on `screen`, which is a terminal emulator, until that shows `text`.
fn wait_for(terminal: net.Conn, edit screen: tui.Pane, text: Str) {
  while not screen.frame(0).text().contains(text) {
    output = tasks.limit_waits(60s, () => terminal.next()) catch _ { none }
    _ = screen.push(output else panic("it didn't show {text}, but {screen.frame(0).text()}"))
  }
}

// Starts the program, and has `use` work it until it quits.
fn on_terminal<E>(command: exec.Command, use: fn(net.Conn) fails E) {
  options = exec.Start {
    input: :terminal,
    output: :terminal,
    rows: 24,
    columns: 80,
    input_permit: exec.any_input(),
  }

  :started(child) = exec.start(command, options) else panic("it didn't start")
  terminal = Exec.stream(child, :input) else panic("it has no terminal")
  use(terminal)

  // Read to the end, since it can't end while the terminal's buffer is full.
  while tasks.limit_waits(10s, () => terminal.next()) is not none {}
  if not exec.wait_for_end(child) is :exited(0) { panic("it didn't end cleanly") }
}

fn run_largest_storm(terminal: net.Conn, edit screen: tui.Pane) {
  heaviest_bar = "\x1b[5~".repeat(12) + "\x1b[C"
  terminal.add("s{heaviest_bar.repeat(24)}{"]".repeat(55)}".bytes)
  wait_for(terminal, edit screen, "7200.0 mm over 24:00")
  terminal.add("se".bytes)
  wait_for(terminal, edit screen, "Rained    64,800,000 64,800,000")
}

fn flood_the_sample(terminal: net.Conn) {
  var screen = tui.Pane.new(80, 24, 0)
  wait_for(terminal, edit screen, "paused")
  run_largest_storm(terminal, edit screen)
  wait_for(terminal, edit screen, "Discharged62,646,001 62,646,001")
  wait_for(terminal, edit screen, "Deepest      69.6 cm    69.6 cm")
  wait_for(terminal, edit screen, "Flooded     5,500 m²   5,500 m²")
  terminal.add("qq".bytes)
}

// Returns the panel's row of the liters discharged.
fn design_and_save(terminal: net.Conn) -> Text {
  var screen = tui.Pane.new(80, 24, 0)
  wait_for(terminal, edit screen, "paused")
  terminal.add(" ".bytes)
  wait_for(terminal, edit screen, "0:01 of 1:40")

  terminal.add("l9\r{"\x1b[C".repeat(4)}{"\x1b[B".repeat(4)}".bytes)
  wait_for(terminal, edit screen, "→9→9→9↓9")
  terminal.add("l".bytes)

  run_largest_storm(terminal, edit screen)
  terminal.add("q".bytes)
  wait_for(terminal, edit screen, "Press q again")
  terminal.add("Sday.txt\r".bytes)
  wait_for(terminal, edit screen, "Saved day.txt.")
  terminal.add("q".bytes)
  row = screen.frame(0).text().cut_text("Discharged").1 else panic("it has no panel")
  "Discharged{row.lines()[0]}"
}

fn open_and_run(terminal: net.Conn, expected: Str) {
  var screen = tui.Pane.new(80, 24, 0)
  wait_for(terminal, edit screen, "0:00 of 25:00")
  terminal.add("ff ".bytes)
  wait_for(terminal, edit screen, "◉")
  terminal.add("l1".bytes)
  wait_for(terminal, edit screen, "This pipe now carries 10 L/s.")
  terminal.add("l".bytes)
  wait_for(terminal, edit screen, "10 L/s     pipe full")
  terminal.add("lule".bytes)
  wait_for(terminal, edit screen, expected)
  terminal.add("tq".bytes)
  wait_for(terminal, edit screen, "Press q again")
  terminal.add("q".bytes)
}

fn main() {
  program = settings.text("PROGRAM") else panic("PROGRAM isn't set")
  on_terminal("{program}", terminal => flood_the_sample(terminal))
  var discharged = ""
  on_terminal("{program}", terminal => { discharged = design_and_save(terminal) })
  io.save("day.txt", io.read_text("day.txt").pad_start(1_000_000, '\n'))
  on_terminal("{program} day.txt", terminal => open_and_run(terminal, discharged))
}
