test "an hour at 10 mm an hour puts 250 liters on a square" {
  storm = Storm.of([10, 10], 30)
  expect storm.fallen_before(ticks_per_hour / 2) == 125
  expect storm.total_liters_per_square() == 250
}

test "a drizzle isn't rounded away" {
  storm = Storm.of([1], 60)
  var total = 0
  for tick in 0..storm.run_ticks() { total += storm.fall_during(tick) }
  expect total == 25
}

test "a dry spell in the middle doesn't end the run" {
  storm = Storm.of([20, 0, 0, 30], 5)
  expect storm.rain_minutes() == 20 and storm.run_ticks() == 80 * ticks_per_minute
  expect storm.rate_at(99) == 20 and storm.rate_at(100) == 0 and storm.rate_at(300) == 30
  expect storm.fall_during(150) == 0
}

test "a storm with no rain still has a run" {
  expect Preset.dry.storm().run_ticks() > 0 and Preset.dry.storm().total_liters_per_square() == 0
}

test "the total is the sum of the bars" (storm: Storm) {
  expect storm.total_liters_per_square() == storm.rates.sum() * storm.bar_minutes * 25 / 60
}
