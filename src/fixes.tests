import ./grid { ticks_per_hour }

const here: Square = 100

fn only(fix: Fix) -> Fixes {
  var built = Fixes {}
  built.on[here] = fix
  built
}

// The fix here has 300 liters, the pipe under it has `in_pipe`, and the ground is dry.
fn holding(pipe_volume: Size, in_pipe: Size) -> Water {
  var water = Water.new([pipe_volume; square_count])
  water.rain(300 + in_pipe)
  water.move(:surface(here), :pipe(here), in_pipe)
  water.move_all(:surface(here), :store(here))
  water
}

fn released_by_tank(pipe_volume: Size, in_pipe: Size) -> Int {
  var water = holding(pipe_volume, in_pipe)
  only(:tank).work(edit water, 0)
  water.liters.pipes[here] - in_pipe
}

// A tank lets out 2 liters a second, which is 6 a tick, while its pipe is under half full.
test released_by_tank {
  30, 0    => 6
  30, 14   => 6
  30, 15   => 0
  30, 16   => 0
  30, 30   => 0
  720, 359 => 6
  720, 360 => 0
}

test "a barrel doesn't empty, even over a pipe, and nor does a tank that has no pipe" {
  (fix, pipe_volume) = each((Fix.barrel, 30), (Fix.tank, 0))
  var water = holding(pipe_volume, 0)
  for tick in 0..ticks_per_hour { only(fix).work(edit water, tick) }
  expect water.liters.stores[here] == 300
}

test "a garden or a tank takes 50 liters a second from its own square" {
  var water = Water.new([0; square_count])
  water.rain(1000)
  only(each(Fix.garden, Fix.tank)).work(edit water, 0)
  expect water.liters.surface[here] == 850
  expect water.liters.surface.count(liters => liters == 1000) == square_count - 1
}
