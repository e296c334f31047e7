// The page's side of rerun.stet. It starts and stops a rerun, and has a worker find its first
// moment from a copy of the bed. The Rerun itself is kept beside the world, because a var would be
// copied at each tick.
import worker
import ./bed { Bed, Bookmark, layers_per_bed }
import ./rerun { Rerun }
import ./world { World }

type Stage = stopped | seeking | found(Bookmark) | playing

var stage = Stage.stopped
pub live is_on = @stage is not :stopped
pub live is_playing = @stage is :playing

pub fn start() { @stage = :seeking }

pub fn stop() {
  @stage = :stopped
  seek.stop()
}

// This is called on each frame, before any tick. It leaves a rerun only while one is playing.
pub fn follow(edit current: Rerun?, world: World, shown: Int) {
  if @is_playing { return }
  current = none
  if @stage is :found(start) {
    current = Rerun(start)
    @stage = :playing
  } else if @stage is :seeking and not seek.running {
    seek(world.beds[shown / layers_per_bed], shown)
  }
}

action seek(source: Bed, number: Int) {
  skip if running

  match await worker.run(() => rerun.bookmark(source, number)) {
    some(start) => @stage = :found(start)
    // The worker's script couldn't be fetched. The next frame after this will try again.
    none => await sleep(2s)
  }
}
