test "a full pipe leaves the rest where it was" {
  var water = Water.new([30; square_count])
  water.rain(100)
  water.move_all(:surface(7), :pipe(7))
  water.move_all(:surface(8), :pipe(7))
  expect water.liters.pipes[7] == 30
  expect water.liters.surface[7] == 70 and water.liters.surface[8] == 100
  expect water.moves == [Move { from: :surface(7), to: :pipe(7), liters: 30, out_of: 100 }]
}

test "a move takes no more water than is there" {
  var water = Water.new([0; square_count])
  water.rain(10)
  water.move(:surface(0), :soil, 4)
  water.move(:surface(0), :creek, 99)
  expect water.liters.soaked == 4 and water.liters.discharged == 6
  expect water.rained == 3600 and water.liters.stored() == 3590
}

test "what no longer fits in a pipe is still stored, and goes back in as the pipe grows" {
  var water = Water.new([120; square_count])
  water.rain(100)
  water.move_all(:surface(7), :pipe(7))
  for (volume, piped, waiting) in [
    (720, 100, 0),
    (60, 60, 40),
    (30, 30, 70),
    (90, 90, 10),
    (120, 100, 0),
  ] {
    water.resize_pipe(7, volume)
    expect water.liters.pipes[7] == piped and water.liters.backlogs[7] == waiting
    expect water.liters.stored() == water.rained and water.liters.surface[7] == 0
  }
}
