import system { FakeDisk }
import ./examples { sample_text }

with Fs, Disk, FileInfo, FileControl = FakeDisk.new()

test "a file of 1 MB opens, and one that's a byte longer doesn't" {
  Fs.write_file("a.txt", sample_text().pad_end(1_000_000))
  expect open("a.txt").0 == Work.sample()
  Fs.write_file("a.txt", sample_text().pad_end(1_000_001))
  expect open("a.txt") fails Failure { reason: "it's over 1 MB" }
}
