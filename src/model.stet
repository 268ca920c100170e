// One tick of the water's travels. Nothing here knows about dye.
import ./grid { square_count }
import ./ground
import ./layout { Layout }
import ./roofs { Downspout }
import ./sewer { Sewer }
import ./water { Water }

// A layout, with the routes that follow from it.
pub type Model {
  pub readonly layout: Layout,
  pub readonly sewer: Sewer,
  pub readonly downspouts: List<Downspout>,
}

pub fn Model.new(layout: Layout) -> Model {
  Model { layout, sewer: Sewer.new(layout), downspouts: roofs.downspouts(layout) }
}

pub fn Model.dry_water(self) -> Water {
  var volumes: [Size; square_count] = [0; square_count]
  for square, plot in @layout.plots { volumes[square] = plot.pipe_volume() }
  Water.new(volumes)
}

pub fn Model.step(self, edit water: Water, rain_liters: Size, tick: Size) {
  claim water.rained == old water.rained + rain_liters * square_count

  water.rain(rain_liters)
  roofs.shed(edit water, @downspouts)
  @sewer.flow(edit water, @layout)
  sewer.take_in_drains(edit water, @layout)
  ground.soak_lawns(edit water, @layout, tick)
  ground.run_downhill(edit water, @layout)
}
