import sim
import system { FakeDisk }
import tasks
import ./examples { sample_text, sample_with }

with Fs, Disk, FileInfo, FileControl = FakeDisk.new()

test "a file of 1 MB opens, and one that's a byte longer doesn't" {
  Fs.write_file("a.txt", sample_text().pad_end(1_000_000))
  expect open("a.txt").0 == Work.sample()
  Fs.write_file("a.txt", sample_text().pad_end(1_000_001))
  expect open("a.txt") fails Failure { reason: "it's over 1 MB" }
}

fn with_minutes(minutes: Int) -> Text { sample_with(2, 2, "{minutes}") }

fn is_saved(text: Str, last: Frozen<KnownFile>?) -> Bool {
  work = file_format.parse(text) catch e { panic("{e}") }
  _ = save(work, "a.txt", last, may_replace: false) catch _ { return false }
  true
}

fn opened_sample() -> Frozen<KnownFile> {
  io.save("a.txt", sample_text())
  Frozen.of(open("a.txt").1)
}

test "whenever the power fails during a save, the file is the old one or the new" {
  last = opened_sample()
  Disk.power_loss_after = each(0..10)
  has_saved = is_saved(with_minutes(6), last)
  Disk.restart(each(0..10))
  text = io.read_text("a.txt")
  expect text == with_minutes(6) or (text == sample_text() and not has_saved)
}

test "whatever fails or crashes during a save, the file is the old one or the new" {
  last = opened_sample()
  has_saved = simulate(() => sim.with_crashes(() => is_saved(with_minutes(6), last)))
  text = io.read_text("a.txt")
  expect text == with_minutes(6) or (text == sample_text() and not has_saved)
}

test "whatever fails, someone else's file isn't replaced unasked" {
  last = opened_sample()
  io.save("a.txt", with_minutes(7))
  expect not simulate(() => is_saved(with_minutes(6), last))
  expect io.read_text("a.txt") == with_minutes(7)
}

test "of three people who save under a new name at once, just one does so unasked" {
  have_saved =
    simulate(only: [], () => tasks.map_index(3, at => is_saved(with_minutes(at + 1), none)))
  expect have_saved.count(has_saved => has_saved) == 1
  winner = have_saved.find(true) else panic("one has saved")
  expect io.read_text("a.txt") == with_minutes(winner + 1)
}
