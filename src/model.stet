// One tick of the water's travels. Nothing here knows about dye.
import ./fixes { Fix, Fixes, rated_liters }
import ./flow
import ./grid { Square, square_count }
import ./ground
import ./layout { Layout, PipeSize, rated_liters_per_second }
import ./manholes
import ./pools { Place }
import ./roofs { Downspout }
import ./sewer { Sewer }
import ./turns { Turns }
import ./water { Water, liters_into, liters_out_of }

// A layout and its fixes, with the routes that follow from them.
pub type Model {
  pub readonly layout: Layout,
  pub readonly fixes: Fixes,
  pub readonly sewer: Sewer,
  pub readonly downspouts: List<Downspout>,
}
  claim every spout in @downspouts { @layout.are_roofs(spout.roofs) }

pub fn Model.new(layout: Layout, fixes: Fixes = Fixes {}) -> Model {
  Model { layout, fixes, sewer: Sewer.new(layout), downspouts: roofs.downspouts(layout, fixes) }
}

// Adds, replaces or removes a fix. Whatever was there tips its water out on the square.
pub fn Model.set_fix(edit self, edit water: Water, square: Square, fix: Fix?) {
  claim water.rained == old water.rained
  claim identical(water.start, old water.start) and (old water.moves).is_prefix_of(water.moves)
  claim @fixes.on[square] == fix and identical(@sewer, old @sewer)
  claim if (old @fixes).on[square] != fix {
    water.liters.stores[square] == 0
      and water.liters.surface[square]
        == (old water.liters).surface[square] + (old water.liters).stores[square]
  }

  if @fixes.on[square] == fix { return }
  water.move_all(:store(square), :surface(square))
  @fixes.on[square] = fix
  @downspouts = roofs.downspouts(@layout, @fixes)
}

// The ways that the pipes run depend on their sizes, so they're worked out again.
pub fn Model.resize_pipe(edit self, edit water: Water, square: Square, size: PipeSize) {
  claim @layout.is_resized_from(old @layout, square, size) and identical(@fixes, old @fixes)
  claim identical(@sewer, Sewer.new(@layout))

  edit pipe = @layout.plots[square].pipe else panic("there's no pipe to resize")
  pipe.size = size
  @sewer = Sewer.new(@layout)
  water.resize_pipe(square, @layout.plots[square].pipe_volume())
}

pub fn Model.dry_water(self) -> Water {
  claim every square: Square {
    result.pipe_volumes[square] == 3 * rated_liters_per_second(@layout.plots[square].pipe)
  }

  var volumes: [Size; square_count] = [0; square_count]
  for square, plot in @layout.plots { volumes[square] = plot.pipe_volume() }
  Water.new(volumes)
}

pub fn Model.step(self, edit water: Water, edit turns: Turns, rain_liters: Size, tick: Size) {
  claim water.rained == old water.rained + rain_liters * square_count
  claim every place: Place {
    water.start.at(place)
      == (old water.liters).at(place) + if place is :surface(_) { rain_liters } else { 0 }
  }

  claim every square: Square {
    liters_into(water.moves, :pipe(square)) <= water.pipe_volumes[square]
      and liters_out_of(water.moves, :pipe(square)) <= water.pipe_volumes[square]
  }

  // Water on the street only runs downhill, whichever part of the tick moves it.
  claim before Water.move(now, from, to, liters) {
    if liters > 0 and from is :surface(square) and @layout.plots[square].cover is not :roof {
      ground.may_leave_street(@layout, now, square, to, liters)
    }
  }

  // Water only comes up from the pipes through a manhole.
  claim before Water.move(_, from, to, _) {
    if from is :pipe(_) and to is :surface(square) {
      @layout.plots[square].pipe?.opening == :manhole
    }
  }

  // No manhole lifts water above the level of a drain upstream.
  claim before Water.move(now, from, to, liters) {
    if from is :pipe(_) and to is :surface(square) {
      manholes.may_spill(@sewer, @layout, now, square, liters)
    }
  }

  // Of the fixes, only a tank takes a pipe's water.
  claim before Water.move(_, from, to, _) {
    if from is :pipe(_) and to is :store(square) { @fixes.on[square] == :tank }
  }

  // So that a full pipe can't be rid of its water, that only goes to the square beside it, or into
  // the creek from the south edge.
  claim before Water.move(_, from, to, _) {
    if from is :pipe(square) { flow.may_leave_pipe(square, to) }
  }

  // A backlog never grows in a tick, and only goes into its own pipe.
  claim before Water.move(_, from, to, _) {
    to is not :backlog(_) and if from is :backlog(square) { to == :pipe(square) }
  }

  // Water never goes round in a circle in the pipes.
  claim before Water.move(_, from, to, _) {
    if from is :pipe(upper) and to is :pipe(lower) { @sewer.runs_down(upper, lower) }
  }

  // Nothing is filled past its size.
  claim before Water.move(now, _, to, liters) {
    if to is :store(square) {
      now.liters.stores[square] + liters <= rated_liters(@fixes.on[square])
    }
  }

  water.rain(rain_liters)
  roofs.shed(edit water, edit turns, @downspouts, @fixes)
  flow.run_pipes(edit water, @sewer, @layout, @fixes)
  flow.take_in_backlogs(edit water)
  flow.take_in_drains(edit water, @layout)
  @fixes.work(edit water, tick)
  ground.soak_lawns(edit water, @layout, tick)
  ground.run_downhill(edit water, @layout)
}
