import ./storm { Preset, Storm }

test "the sample is written as three lines and six grids" {
  lines = write(Work.sample()).lines().map(line => Text(line))
  expect lines.size == 99
  expect lines[..3] == ["drains 1", "minutes 5", "rain 5 15 40 75 90 55 25 10"]
  expect [4, 20, 36, 52, 68, 84].map(number => lines[number - 1])
    == ["cover", "heights", "pipes", "openings", "fixes", "dye"]
  expect lines[4] == "g r r g r r g p p g r r g r r g g p g r r r r g"
  expect lines[20].starts_with("1595 1560 1525 ")
  expect lines[46] == ". . 2 2 2 2 2 3 3 3 5 5 5 5 5 5 5 5 . . . . . ."
  expect lines[62] == ". . d . . d . m . . d . . . m . d d . . . . . ."
}

test "fixes and dye are written on their own squares" {
  var work = Work.sample()
  (work.fixes.on[0], work.fixes.on[1], work.fixes.on[3]) = (:garden, :barrel, :tank)
  work.is_dyed[2] = true
  text = write(work)
  expect text.contains("\nfixes\ng b . t . ") and text.contains("\ndye\n. . v . ")
}

test "only the dry bars after the last rain are left out" {
  (design, line) =
    each((Storm.of([0, 7, 0, 9, 0], 5), "rain 0 7 0 9"), (Preset.dry.storm(), "rain"))
  expect write(Work { ..Work.sample(), storm: design }).lines()[2] == line
}
