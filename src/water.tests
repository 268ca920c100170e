test "a full pipe leaves the rest where it was" {
  var water = Water.new([30; square_count])
  water.rain(100)
  water.move_all(:surface(7), :pipe(7))
  water.move_all(:surface(8), :pipe(7))
  expect water.liters.pipes[7] == 30
  expect water.liters.surface[7] == 70 and water.liters.surface[8] == 100
  expect water.moves == [Move { from: :surface(7), to: :pipe(7), liters: 30, out_of: 100 }]
}

test "no more moves than is there" {
  var water = Water.new([0; square_count])
  water.rain(10)
  water.move(:surface(0), :soil, 4)
  water.move(:surface(0), :creek, 99)
  expect water.liters.soaked == 4 and water.liters.discharged == 6
  expect water.rained == 3600 and water.liters.stored() == 3590
}
