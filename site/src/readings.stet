// What the page has to say about the layer on show.
import ./depth
import ./layer { Tally }
import ./recall { Stretch }
import ./recall_job
import ./viewport
import ./world { World }

pub var percent_hexagons = 0

// It's none while an old layer is being brought back.
pub var tally: Tally? = Tally {}
pub var is_cliff_ready = true

// This is called on each frame, and changes nothing but the readings.
pub fn follow(world: World) {
  @percent_hexagons = world.chart.percents[depth.shown]
  @tally = recall_job.recalled.layer(depth.shown, world.rock)?.tally
  cliff = Stretch.in_cliff(depth.shown, viewport.layout)
  @is_cliff_ready = recall_job.recalled.ready_part(cliff, world.rock) == cliff
}
