// The page's side of recall.stet. It has old layers made again as the viewer comes near them. A
// worker does that from a copy of their bed, so the page goes on answering, and the lake can't be
// disturbed.
import worker
import ./bed { Bed, layers_per_bed }
import ./layer { Layer }
import ./recall { Recalled, Stretch }
import ./world { World }

pub var recalled = Recalled()
var under_way = Stretch { highest: 0, deepest: 0 }

// This is called on each frame, before any old layer is read. A new lake has none near, so that
// also clears away the last lake's.
pub fn follow(world: World, shown: Int, is_rerunning: Bool) {
  @recalled.keep_only_near(shown, world.rock)
  wanted = @recalled.most_wanted(shown, world.rock) else {
    bring_back.stop()
    return
  }

  // A rerun lays the layers below by itself.
  if is_rerunning and wanted > shown { return }
  if bring_back.running and @under_way.has(wanted) { return }
  @under_way = @recalled.gap_round(wanted, shown, world.rock)
  bring_back(world.beds[wanted / layers_per_bed], @under_way)
}

pub fn keep(number: Int, take layer: Layer) { @recalled.keep(number, [layer]) }

action bring_back(source: Bed, stretch: Stretch) {
  restart if running

  match await worker.run(() => stretch.replay(source)) {
    some(layers) => @recalled.keep(stretch.highest, layers)
    // The worker's script couldn't be fetched. The next frame after this will try again.
    none => await sleep(2s)
  }
}
