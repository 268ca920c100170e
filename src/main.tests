// These tests run the real main on a fake terminal. Time is simulated, so waiting takes no time.
import sockets { FakeSignals }
import system { FakeDisk, FakeEnv, FakeLog, FakeStdin, FakeStdout }
import unix { FakeTerminal }
import ./examples { sample_text, sample_with }

with Env = FakeEnv.new(),
  Fs, Disk, FileInfo, FileControl = FakeDisk.new(),
  Log = FakeLog.new(),
  Signals = FakeSignals.new(),
  Stdin = FakeStdin { input: [], stays_open: true },
  Stdout, Console = FakeStdout.new(),
  Terminal = FakeTerminal.new()

test "q quits, and the terminal is put back" {
  // If the q were lost, the program would rightly keep running.
  run_as_written()
  Stdin.after(1s, " ")
  Stdin.after(2s, "q")
  expect main() == 0 and Terminal.mode is :normal
  expect Stdout.out.contains("running")
}

test "Ctrl-C isn't a success" {
  run_as_written()
  Stdin.after(1s, "\x03")
  expect main() == 130
}

test "the terminal is put back after SIGTERM" {
  run_as_written()  // If the signal were lost, the program would rightly keep running.
  Signals.after(1s, :term)
  _ = main()
  expect Terminal.mode is :normal and Signals.exit_signal == :term
}

test "the program says so if there's no terminal" {
  Terminal.attached = false
  expect main() == 1 and Log.lines.any(line => line.contains("can't use the terminal"))
}

test "a file on the command line opens in place of the sample" {
  run_as_written()
  Fs.write_file("a.txt", sample_with(2, 2, "6"))
  Env.arguments = ["a.txt"]
  Stdin.after(1s, "q")
  expect main() == 0
  expect Stdout.out.contains("a.txt") and Stdout.out.contains("0:00 of 1:48")
  expect not Stdout.out.contains("Where the Drains Back Up")
}

// What's printed when the program won't start on this name.
fn refusal_of(name: Str) -> Text {
  run_as_written()
  Env.arguments = [name]
  expect main() == 1 and Stdout.out.is_empty() and Log.lines.size == 1
  Log.lines[0]
}

test "a faulty file on the command line is refused, with the place" {
  (text, place) = each(
    (sample_with(1, 2, "2"), "line 1"),
    (sample_with(3, 2, "301"), "line 3"),
    (sample_with(31, 18, "9991"), "line 31, entry 18"),
    (sample_with(37, 1, ""), "line 37"),
    (sample_with(53, 2, "d"), "line 53, entry 2"),
    (sample_with(79, 18, "b"), "line 79, entry 18"),
    (examples.first_lines(60), "line 61"),
    ("", "line 1"),
  )

  Fs.write_file("bad.txt", text)
  expect refusal_of("bad.txt").starts_with("drains: bad.txt: {place}: ")
}

test "a file that can't be read is refused, with the reason" {
  Fs.write_file("plans/a.txt", sample_text())
  Fs.denied = ["plans/a.txt"]
  (name, reason) = each(
    ("b.txt", "no such file or folder"),
    ("plans", "it's a folder"),
    ("plans/a.txt", "access is denied"),
    ("/dev/null", "it isn't an ordinary file"),
  )

  expect refusal_of(name) == "drains: {name}: {reason}"
}

test "a refusal fits in 80 columns, however long the name and the file are" {
  name = "{"long".repeat(40)}.txt"
  Fs.write_file(name, "\n".repeat(990_000) + sample_with(37, 24, "x"))
  expect refusal_of(name)
    == "drains: …glong.txt: line 990037, entry 24: expected a size from 1 to 9, or a dot"
}
