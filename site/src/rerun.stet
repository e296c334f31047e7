// A rerun is the past, happening again a tick at a time. It has a present of its own, and only
// reads the world. These are its rules, and rerun_job.stet sets it going.
import ./bed { Bed, Bookmark, Replay, layers_per_bed }
import ./layer { Layer, ticks_per_layer }
import ./present { Present }
import ./world { World }

// Finds the moment at which one of a bed's layers was laid. That can take seconds.
pub fn bookmark(source: Bed, number: Int) -> Bookmark {
  var replay = Replay(source)
  _ = replay.go_to(number)
  replay.bookmark()
}

// `entry` comes next in the journal of the bed that the present has reached.
pub type Rerun { pub readonly present: Present, entry: Int }

pub fn Rerun.new(start: Bookmark) -> Rerun {
  Rerun { present: start.present.restore(), entry: start.entry }
}

pub fn Rerun.has_caught_up(self, world: World) -> Bool { @present.front.ticks >= world.ticks() }

// Returns the layer that this tick lays, if it lays one.
pub fn Rerun.tick(edit self, world: World) -> Layer? {
  require not @has_caught_up(world)

  // No tick is skipped, and none is made up.
  claim @present.front.ticks == old @present.front.ticks + 1 <= world.ticks()
  claim (result is not none) == (@present.front.ticks % 6 == 0)

  bed.play_tick(world.beds[@present.deepest() / layers_per_bed].journal, edit @entry, edit @present)
  if @present.front.ticks % ticks_per_layer != 0 { return none }
  if @present.deepest() % layers_per_bed == 0 { @entry = 0 }
  Layer.of(@present.front)
}
