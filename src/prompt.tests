// Saving and opening, from the keys to a fake disk.
import io
import system { FakeDisk }
import ./examples { sample_text, sample_with }
import ./grid { ticks_per_minute }
import ./screens { Screen, down, escape, right, up }

// The sample is in a.txt.
fn disk_with_sample() -> FakeDisk {
  var fake = FakeDisk.new()
  fake.write_file("a.txt", sample_text())
  fake
}

with Fs, Disk, FileInfo, FileControl = disk_with_sample()

const backspace = "\x7f"

// The keys that erase the name on offer and give this one.
fn named(name: Str) -> Text { "{backspace.repeat(20)}{name}\r" }

fn started_on(name: Str) -> Screen {
  var screen = Screen.new()
  screen.state.open(name)
  screen
}

fn title(shown: Str) -> Str { shown.cut_text("  ").0 }

// All but the message is as it was.
fn is_same(now: App, before: App) -> Bool { App { ..now, message: before.message } == before }

test "the sample is saved, gives the same flood, and saves again without a question" {
  io.remove("a.txt")
  var first = Screen.new()
  expect title(first.press("Sa.txt\r")) == "a.txt" and io.read_text("a.txt") == sample_text()

  var screen = started_on("a.txt")
  shown = screen.press("e")
  expect shown.contains("Peak         30.2 cm") and shown.contains("Discharged   181,135")
  expect screen.press("S").contains("Save as: a.txt█")
  expect screen.press("\r").contains("Saved a.txt.") and io.read_text("a.txt") == sample_text()
  _ = screen.press("q")
  expect screen.session.has_quit() and io.list_names(".") == ["a.txt"]
}

test "a storm, dye and fixes are saved, and give the same floods when they're opened" {
  var screen = Screen.new()
  shown = screen.press("s2s{down}t{down}g{up.repeat(11)}{right.repeat(3)}vbq")
  expect title(shown) == "Where the Drains Back Up*" and shown.contains("Press q again")
  expect title(screen.press("Splan q.txt\r")) == "plan q.txt" and not screen.session.has_quit()
  _ = screen.press("e")

  var afresh = started_on("plan q.txt")
  ended = afresh.press("e")
  expect ended.contains("Peak         21.1 cm    22.0 cm")
  expect ended.contains(" violet         1.3%       2.0%")
  expect ended.contains("Discharged   153,236    168,216")
  expect afresh.state.study.yours == screen.state.study.yours
  expect afresh.state.study.untouched == screen.state.study.untouched
}

test "saving pauses a run, which then ends as it would have" {
  var screen = Screen.new()
  screen.state.advance(20 * ticks_per_minute)
  _ = screen.press("{down}t ")
  var unsaved = copy screen.state
  _ = screen.press("S")
  expect screen.wait(3).contains("0:20 of 1:40   60×   paused")
  expect title(screen.press("b.txt\r")) == "b.txt" and screen.state.study == unsaved.study
  unsaved.skip_to_end()
  _ = screen.press("e")
  expect screen.state.study == unsaved.study
  expect title(screen.press("t")) == "b.txt*" and title(screen.press("t")) == "b.txt"
}

test "both undos still work after a save, and what they undo is then unsaved" {
  var screen = Screen.new()
  expect screen.press("lgls2Sb.txt\r").contains("Design a storm")
  expect title(screen.press("u")) == "b.txt*"
  expect screen.press("sluq").contains("Your layout and storm won't be kept")
  expect screen.state.study == App.new().study
}

test "a resize that's saved at 0:30 is there from the start when it's opened" {
  var screen = Screen.new()
  screen.state.advance(30 * ticks_per_minute)
  expect screen.press("l9\r{down.repeat(4)}Sb.txt\r").contains("0:30 of 1:40")

  var afresh = started_on("b.txt")
  ended = afresh.press("e")
  expect ended.contains("Peak         15.1 cm") and ended.contains("Flooded       250 m²")
  expect ended.contains("Discharged   182,193")
  _ = screen.press("lre")
  expect screen.state.study == afresh.state.study
}

test "a resize is unsaved work, which O asks about" {
  io.remove("a.txt")
  var screen = Screen.new()
  _ = screen.press("Sa.txt\r")
  screen.state.advance(20 * ticks_per_minute)
  expect title(screen.press("l9")) == "a.txt*"
  expect screen.press("O\r").contains("Your layout won't be kept. Open a.txt?")
  kept = screen.press("n")
  expect kept.contains("0:20 of 1:40") and kept.contains("Pipe of 240 L/s")
  opened = screen.press("O\ry")
  expect opened.contains("0:00 of 1:40") and opened.contains("Pipe of 60 L/s")
}

test "S and O work on every screen but the help" {
  var screen = Screen.new()
  (key, label) = each(("S", "Save as: █"), ("O", "Open: █"))
  (to_screen, asks) = each((" ", true), ("s", true), ("l", true), ("?", false))
  expect screen.press("{to_screen}{key}").contains(label) == asks and not screen.state.is_running
}

test "any character is typed into a name, and Backspace erases a whole one" {
  var screen = Screen.new()
  before = copy screen.state.study
  shown = screen.press("Sq ?SOyté雨{each(backspace, "\x08")}{up}\t")
  expect shown.contains("Save as: q ?SOyté█") and shown.contains("Esc cancel")
  expect screen.state.study == before and not screen.session.has_quit()
}

test "a name can be pasted, but an answer can't" {
  var screen = Screen.new()
  expect screen.press("St\x1b[200~.txt\r\x1b[201~").contains("Save as: t.txt█")
  expect screen.press("{named("a.txt")}\x1b[200~y\x1b[201~").contains("Replace it?")
}

test "Esc or an empty name cancels a save" {
  var screen = started_on("a.txt")
  _ = screen.press("tlg\r")
  before = copy screen.state
  expect screen.press("S{each(escape, "x{escape}", named(""))}").contains("Nothing was saved.")
  expect is_same(screen.state, before)
  expect io.list_names(".") == ["a.txt"] and io.read_text("a.txt") == sample_text()
}

test "only y replaces a file, and another answer does nothing else" {
  var screen = Screen.new()
  _ = screen.press("tl")
  before = copy screen.state
  expect screen.press("Sa.txt\r").contains("a.txt already exists. Replace it? (y/n)")
  _ = screen.press(each("n", "Y", "q", " ", "\r", escape, up))
  expect is_same(screen.state, before) and not screen.session.has_quit()
  expect io.read_text("a.txt") == sample_text()
  expect title(screen.press("Sa.txt\ry")) == "a.txt"
  expect io.read_text("a.txt") == sample_with(79, 18, "t")
}

test "a file that someone has changed since it was opened or saved isn't replaced unasked" {
  var screen = started_on("a.txt")
  _ = screen.press(each("", "S\r"))
  edited = each(sample_with(2, 2, "6"), "{sample_text()}\n", "x".repeat(1_000_001))
  Fs.write_file("a.txt", edited)
  expect screen.press("S\r").contains("a.txt has changed on the disk. Replace it?")
  expect screen.press("nS\r").contains("Replace it?") and io.read_text("a.txt") == edited
  _ = screen.press("y")
  expect io.read_text("a.txt") == sample_text()
}

test "the last file is known by any name, but a copy of it or an earlier one isn't" {
  Fs.write_file("copy.txt", sample_text())
  var screen = started_on("a.txt")
  expect screen.press("S{named("./a.txt")}").contains("Saved ./a.txt.")
  expect screen.press("S{named("copy.txt")}").contains("Replace it?")
  expect screen.press("yS{named("a.txt")}").contains("Replace it?")
}

test "a file from a spreadsheet, or one that has gone, is saved without a question" {
  Fs.write_file("survey.csv", examples.survey())
  var screen = started_on("survey.csv")
  if each(false, true) { io.remove("survey.csv") }
  expect screen.press("S\r").contains("Saved survey.csv.")
  expect io.read_text("survey.csv").lines().size == 99
}

test "a save that fails says why, and the work is still unsaved" {
  io.make_folders("plans")
  var screen = started_on("a.txt")
  _ = screen.press("t")
  before = copy screen.state
  (name, reason) = each(
    ("nowhere/b.txt", "no such file or folder"),
    ("plans", "it's a folder"),
    ("/dev/null", "it isn't an ordinary file"),
    ("a.txt", "the disk is full"),
  )

  if name == "a.txt" { Fs.free_bytes = 1000 }
  shown = screen.press("S{named(name)}")
  expect shown.contains("Can't save {name}: {reason}") and title(shown) == "a.txt*"
  expect is_same(screen.state, before) and io.read_text("a.txt") == sample_text()
  expect screen.press("q").contains("Press q again")
}

test "a long name keeps its end in the prompt and the title, and leaves room for the clock" {
  var screen = Screen.new()
  screen.state.advance(20 * ticks_per_minute)
  expect screen.press("S{"雨".repeat(50)}.txt").contains("Save as: …{"雨".repeat(32)}.txt█")
  top = "…{"雨".repeat(15)}.txt* rain 90 mm/h   0:20 of 1:40   60×   paused"
  expect screen.press("\rt").starts_with(top)
}

test "opening what was saved during a run starts it again, with the tank in yours alone" {
  var screen = Screen.new()
  screen.state.advance(20 * ticks_per_minute)
  _ = screen.press("{down}tSb.txt\r")
  expect screen.press("eO").contains("Open: b.txt█")
  shown = screen.press("\r")
  expect shown.contains("0:00 of 1:40   60×   paused") and title(shown) == "b.txt"
  expect shown.contains("Tank holds 0 of 15,000 L")
  study = screen.state.study
  expect study.yours.water.rained == 0 and study.untouched.model.fixes.count(:tank) == 0
}

// The first bar is raised, a square is changed with the pen down, and it has rained for a while.
fn with_unsaved_work() -> Screen {
  var screen = Screen.new()
  _ = screen.press("s{up}slg\r")
  screen.state.advance(20 * ticks_per_minute)
  screen
}

test "a file that's refused changes nothing, and the screen says why" {
  Fs.write_file("bad.txt", sample_with(53, 2, "d"))
  var screen = with_unsaved_work()
  before = copy screen.state
  (name, reason) = each(
    ("bad.txt", "line 53, entry 2: a drain can't go under a roof"),
    ("b.txt", "no such file or folder"),
  )

  expect screen.press("O{name}\ry").contains("Can't open {name}: {reason}")
  expect is_same(screen.state, before)
}

test "only y opens a file in place of unsaved work" {
  var screen = with_unsaved_work()
  before = copy screen.state
  keys = each(escape, "\r", "a.txt{escape}", "a.txt\rn", "a.txt\rY", "a.txt\rq", "a.txt\r\r")
  expect screen.press("O{keys}").contains("Nothing was opened.")
  expect is_same(screen.state, before) and not screen.session.has_quit()
  expect screen.press("Oa.txt\r").contains("Your layout and storm won't be kept. Open a.txt? (y/n)")
  expect title(screen.press("y")) == "a.txt" and screen.state.study == App.new().study
}

test "an opened file has nothing to undo, and the pen doesn't draw on it" {
  var screen = with_unsaved_work()
  expect screen.press("Oa.txt\ry{up}u").contains("There's nothing to undo.")
  expect screen.press("lsu").contains("There's nothing to undo.")
  expect screen.state.study == App.new().study
}

test "after a file is refused, the last one is still on offer, and still known" {
  Fs.write_file("bad.txt", "")
  var screen = started_on("a.txt")
  expect title(screen.press("O{named("bad.txt")}")) == "a.txt"
  expect screen.press("S\r").contains("Saved a.txt.")
  expect screen.press("S{named("bad.txt")}").contains("Replace it?")
}

test "the longest refusal fits on the screen" {
  name = "{"long".repeat(40)}.txt"
  Fs.write_file(name, "\n".repeat(990_000) + sample_with(37, 24, "x"))
  var screen = Screen.new()
  reason = "line 990037, entry 24: expected a size from 1 to 9, or a dot"
  expect screen.press("O{name}\r").contains("Can't open …ng.txt: {reason}\n")
}

const editing_keys = [
  up,
  down,
  right,
  "b",
  "g",
  "t",
  "v",
  "lrl",
  "lpl",
  "l0l",
  "l7l",
  "ldl",
  "lml",
  "l-l",
  "lnl",
  "lul",
  "s0s",
  "s{right}+s",
  "s]s",
]

test "whatever keys made it, what's saved opens just the same" (choices: List<u8>) {
  set_time_limit(120s)
  var screen = Screen.new()
  for choice in choices { _ = screen.press(editing_keys[choice % editing_keys.size]) }
  expect title(screen.press("Sb.txt\r")) == "b.txt"
  (made, opened) = (screen.state.study, started_on("b.txt").state.study)
  expect opened.yours == made.yours and opened.untouched == made.untouched
  expect opened.storm == made.storm and opened.dyed == made.dyed
}
